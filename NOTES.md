# Notes

## Open questions about the spec
None.

## Who may see and do what
- **A visitor** can create an account, unless the site is by invitation only, and sign in, and sees nothing else.
- **Anyone signed in** can found a choir, which makes them its host. With a choir's invitation code they see its name, host and size, and can join it.
- **A singer** sees their choir's ring, invitation and past charts, and can leave. In a performance they hear their two neighbors, choose, and may strike the fork. They see who has chosen, who has struck the fork and who is away. They can step away and come back, and cover for the missing. They can ask whether the host is still there, and take over if that goes unanswered.
- **The host** is a singer who also arranges the ring, removes singers, adds stand-ins, replaces the invitation, begins and calls off performances, and hands on or disbands the choir. The host hears no more than anyone else, and keeps every power while away.
- **Staff and admins** look after accounts. They have no more say in a choir than a stranger. Staff may disable any member, even a host who has been asked whether they're still there, and the seven days run on.

## Rules that always hold
1. Everyone starts on the true note.
2. A performance has eight verses, and each drops at least one voice by one step.
3. Until the end, I'm told only whether each neighbor is higher, lower or level. I'm not told who was dropped, what anyone else chose or had sung for them, or anyone's pitch. Being away tells nobody a secret.
4. Nobody chooses for me, except that my part is sung for me while I'm away and haven't chosen. My choice moves only my voice, by one step at most.
5. Adjustments all apply together. Nothing that I hear changes until the verse ends.
6. A verse ends as soon as everyone who isn't away has chosen, and never unless a person has chosen in it. Nobody is passed over before they've had a full minute.
7. A choice or a fork that was meant for one verse never counts in another. Nobody can know what a press meant, so for moves the rule is this: one that I press before my stage has turned to a verse, or in the second after, never counts in that verse.
8. The fork is used at most twice in a performance, so two singers can't both spend the last use.
9. The fork tells me my true pitch, and tells nobody else, though the final chart may show what it read.
10. The choir wins if every voice ends within one step of the true note, and only then.
11. What has been sung is never rewritten, and nor are a performance's drops, its ring or its hall.
12. Only the host changes a choir, except that I can join or leave it myself, ask whether the host is still there, take over, step away, come back and cover for the missing. Nobody else can put me in one.
13. Nobody stands in a ring twice. A choir always has exactly one host, who is a person in its ring.
14. Nobody outside a choir sees its ring or its performances.
15. A person who is removed can't come back with any code that they saw.
16. Nobody gets my choir unless I hand it to them, or I've left the question unanswered for seven days.
17. A change of host leaves the ring, the invitation, the record, who is away and any performance as they were, and tells nobody a secret.
18. I become away only by my own wish, or by being covered for after I've had a full minute. Only I can bring myself back.
19. Keeping track of my pitch tells me nothing that I couldn't work out from my notes, and nobody else is shown it. It moves no voice, and spends no use of the fork.
20. An invitation-only site gives nobody an account without an invitation, apart from the admin whom its settings name.
21. Going on or covering never passes over, or makes away, anyone whom my question didn't name.

## Other rules that a user would notice
- A ring has room for 12 voices, and needs 3 to sing, so that everyone has two different neighbors.
- I can be in up to 100 choirs, including those that I host.
- Names may repeat, and a person can be called "You" or "Echo".
- A choir can give any number of performances, one at a time. Meanwhile nobody joins, leaves or changes places, and it can't be disbanded.
- A verse may drop every voice.
- I can change my choice until the verse ends.
- For one second after my stage turns to a new verse, pressing a move does nothing, by mouse, touch or key, even if I let go later. The moves look unavailable, stay in place and keep the keyboard's focus. A later press counts in the verse that's shown. Nobody's minute changes.
- Opening or reloading the stage has no such pause. But catching up is a turn like any other if Back has shown a verse that has since ended, or if I'm taken straight from a stage that was still singing to the next performance's.
- Once everyone that a verse is waiting for has had a minute, anyone who has made their own choice in it may go on without them, and they hold. The minute runs by the clock, even while the server is down.
- Whoever may go on may instead cover for the missing. That ends the verse too, but everyone it was waiting for becomes away, and is sung for from that very verse.
- If the verse is waiting for anyone whom my question didn't name, going on or covering changes nothing, even if they came back while my answer was on its way. I'm told why, and can ask again, once they've had their minute. If someone who was named has since chosen or stepped away, it goes ahead for the rest.
- Any person in the ring can step away, during a performance or between them. They keep their place and see as before. It lasts from one performance to the next, in that choir alone, and leaving or being removed ends it.
- As a verse ends, the part of anyone who is away is sung as a stand-in would sing it. A choice that they made in that verse stands, even if they've since stepped away or come back.
- Stepping away can end a verse. A choir whose people are all away waits.
- I come back by "I'm back", by choosing, by striking the fork or, as host, by beginning. Nothing else brings me back: not a refused request, and not going on or covering on a choice that I made before I stepped away.
- If I was away as a verse began, my minute runs from my first return in it. Otherwise it runs from the verse's beginning. Stepping away and returning again buys no more time, and my minute holds nobody up while I'm away or once I've chosen.
- Stepping away in the middle of a verse earns no fresh minute, even if everyone does it. So if they all return an hour later, the first to choose can at once cover for the others, or pass them over.
- Stepping away when I'm away, or coming back when I'm not, changes nothing.
- The choir's screen and the stage show who is away. If I am, they say so and offer "I'm back", and so does the screen of a performance that's over.
- My notes mark each move that was sung for me. The final chart and its table tell apart a move that was chosen, one that was sung for someone, and being passed over. A stand-in's moves count as chosen.
- The choir sees who struck the fork, and in which verse. The final chart has a diamond for each strike, in its singer's color, in its verse and on its pitch. Two in one verse go side by side, and the marks for moves that weren't chosen go under a diamond on their pitch, so nothing hides one.
- The fork reads my pitch after this verse's drop and before my adjustment. I can't strike it twice in one verse, since it would say the same.
- From the verse in which I first strike the fork until the performance ends, the stage keeps track of my pitch in the fork's words, even while I'm away. That's my latest reading plus my moves since. It leaves out any drop after that reading, which rule 3 keeps secret. Each of those verses keeps its line in my notes, and earlier ones have none.
- Like a reading, that line is from before its verse's adjustment, so choosing doesn't alter it. A move that was sung for me counts, and being passed over is holding.
- In a verse in which I strike the fork, the reading is that verse's line. Striking again starts the count afresh from the new reading, and leaves earlier verses' lines as they were.
- If someone uses the fork while I'm reaching for it, I'm told, and nothing is spent until I ask again.
- A stand-in hears what a person would. It goes up if a neighbor is higher, and otherwise holds. It never uses the fork. There are five of them.
- The host picks a hall for each performance. In the chapel, 15% of verses drop every voice, and the rest drop up to a third of them. In the cathedral that's 25% and a half, and in the sunken abbey 35% and two thirds.
- "Encore?" starts on the hall of the performance that's shown. Anywhere else, the choice starts on the chapel.
- If a performance begins while I have the choir or an earlier performance open, I'm taken to its stage as soon as my page catches up, provided that it's still under way. If I open an old performance after the new one has begun, I stay there, and am offered "Take your place".
- The host can call off a performance even in its last verse. It then has no chart, and counts as neither won nor lost.
- A newcomer sees the choir's earlier charts. Someone who leaves or is removed sees none.
- Someone who leaves can come back with the same invitation. Removing a person replaces it, so friends who haven't yet joined need the new one. Removing a stand-in doesn't.
- Someone who leaves before being removed has only left, so the code stays until the host replaces it. If the host is being asked "Remove …?", that question closes. A removal that the host confirms before their page shows the leaving does replace the code.
- The host can't leave without first handing the choir on. Disbanding a choir deletes its performances.
- The host can hand the choir to any other person in its ring, after confirming, but never to a stand-in.
- Any other person in the ring can ask whether the host is still there. While that question stands, asking again changes nothing.
- The choir's screen tells everyone in it who asked, and from when the choir can be taken over. The host's list of choirs marks it too. No mail is sent.
- The question ends when the host answers "I'm still here", when the host begins a performance, or when the host changes. Nothing else ends it, not even the asker's leaving, or the host's stepping away or coming back.
- Once it has stood for seven days by the clock, any person in the ring but the host may take over, after confirming. That never happens by itself, and until someone does it the host can still answer. If two try at once, one becomes host and the other is told so.
- A newcomer may take over at once, even if they joined after the question was asked.
- Handing on, asking, answering and taking over all work during a performance too.
- A new host has all of a host's powers at once, and open screens follow without a reload. The choir's screen announces the change. The old host has none, keeps their place in the ring, and can leave or be removed like anyone else.
