# Notes

SPEC.md gives the game, and README.md says how to play it.

## Rules that always hold

**The game**
1. Everyone starts on the true note. A performance has eight verses, and each drops at least one voice by one step.
2. Nobody chooses for me, except that my part is sung for me while I'm away and haven't chosen. My choice moves only my voice, by one step at most.
3. Adjustments all apply together. Nothing that I hear changes until the verse ends.
4. A verse ends as soon as everyone who isn't away has chosen, and never unless a person has chosen in it.
5. Going on or covering never passes over, or makes away, anyone who hasn't had a full minute, or whom my question didn't name.
6. I become away only by my own wish, or by being covered for. Only I can bring myself back.
7. A choice or a fork that was meant for one verse never counts in another. Nobody can know what a press meant, so for moves the rule is this: one that I begin before my stage has turned to a verse, or in the second after, never counts in that verse.
8. The fork is used at most twice in a performance, so two singers can't both spend the last use.
9. The choir wins if every voice ends within one step of the true note, and only then.
10. What has been sung is never rewritten, and nor are a performance's drops, its ring or its hall.

**Secrets**

11. Until the end, I'm told only whether each neighbor is higher, lower or level. I'm not told who was dropped, what anyone else chose or had sung for them, or anyone's pitch. That goes for the host too, and neither being away nor a change of host tells anyone more.
12. The fork tells me my true pitch, and tells nobody else, though the final chart may show what it read.
13. Keeping track of my pitch tells me nothing that I couldn't work out from my notes, and nobody else is shown it. It moves no voice, and spends no use of the fork.
14. Nobody outside a choir sees its ring or its performances. Staff and admins look after accounts, and have no more say in a choir than a stranger.

**Choirs and accounts**

15. Only the host changes a choir, except that I can join or leave it myself, ask whether the host is still there, take over, step away, come back and cover for the missing. Nobody else can put me in one.
16. Nobody stands in a ring twice. A choir always has exactly one host, who is a person in its ring.
17. A person who is removed can't come back with any code that they saw.
18. Nobody gets my choir unless I hand it to them, or I've left the question unanswered for seven days.
19. A change of host leaves the ring, the invitation, the record, who is away and any performance as they were.
20. An invitation-only site gives nobody an account without an invitation, apart from the admin whom its settings name.

## Other rules that a user would notice

**Choirs**
- A visitor can sign in or create an account, and sees nothing of any choir. Anyone who is signed in can found one, and is then its host. With a choir's code they see its name, host and size, and can join it.
- I can be in up to 100 choirs, including those that I host.
- Names may repeat, and a person can be called "You" or "Echo".
- Every singer sees the ring, the invitation and all the past charts, even those from before they joined.
- The host arranges the ring, removes singers, adds stand-ins, replaces the invitation, and begins and calls off performances. The host can't leave without handing the choir on, but can disband it, which deletes its performances.
- Removing a person replaces the code, so friends who haven't yet joined need the new one. Removing a stand-in doesn't, and nor does leaving, so someone who left can come back with it. If they leave while the host is asked "Remove …?", that question closes, but a removal that's confirmed before the host's page shows the leaving still replaces the code.

**Performances**
- A choir can give any number of performances, one at a time. Meanwhile nobody joins, leaves or changes places, and it can't be disbanded.
- The host picks a hall for each. In the chapel, 15% of verses drop every voice, and the rest drop up to a third of them. In the cathedral that's 25% and a half, and in the sunken abbey 35% and two thirds. "Encore?" starts on the hall of the performance that's shown, and anywhere else the choice starts on the chapel.
- If a performance begins while I have the choir or an earlier performance open, I'm taken to its stage as soon as my page catches up, provided that it's still under way. If I open an old performance after the new one has begun, I stay there, and am offered "Take your place".
- I can change my choice until the verse ends. Everyone sees who has chosen.
- A stand-in hears what a person would. It goes up if a neighbor is higher, and otherwise holds. It never uses the fork. There are five of them.
- The host can call off a performance even in its last verse. It then has no chart, and counts as neither won nor lost.

**The pause** is the second in rule 7.
- The moves look unavailable in it, stay in place and keep the keyboard's focus. It's the same by mouse, touch or key.
- Opening or reloading the stage has no pause. But catching up is a turn like any other if Back has shown a verse that has since ended, or if I'm taken straight from a stage that was still singing to the next performance's.

**The fork**
- It reads my pitch after this verse's drop and before my adjustment, so I can't strike it twice in one verse. The choir sees who struck it, and in which verse.
- If someone uses it while I'm reaching for it, I'm told, and nothing is spent until I ask again.
- From my first strike until the performance ends, the stage keeps track of my pitch, even while I'm away, and my notes keep each verse's line. That's my latest reading by that verse, plus my moves from then until the verse began, so it leaves out any later drop. A move that was sung for me counts, and being passed over is holding.

**Going on and covering**
- My minute runs from the verse's beginning, or from my first return in it if I was away as it began. It runs by the clock, even while the server is down. Stepping away in the middle of a verse earns no fresh one, even if everyone does it.
- A verse waits for each person who has neither chosen nor stepped away. Once they've all had their minute, anyone who has made their own choice in it may end it. Going on passes the missing over, so they hold. Covering makes them away, and they're sung for from that very verse.
- If the verse has come to wait for someone whom my question didn't name, nothing is done. I'm told why, and can ask again once they've had their minute. If someone who was named has since chosen or stepped away, it goes ahead for the rest.

**Being away**
- Any person in the ring can step away, during a performance or between them. They keep their place, what they see, and a host's powers. It lasts from one performance to the next, in that choir alone, until they come back or are out of the ring.
- As a verse ends, the part of anyone who is away is sung as a stand-in would sing it, and their notes mark it. A choice that they made in that verse stands, even if they've since stepped away or come back.
- Stepping away can end a verse. A choir whose people are all away waits.
- I come back by "I'm back", by choosing, by striking the fork or, as host, by beginning. Nothing else brings me back: not a refused request, and not going on or covering on a choice that I made before I stepped away.
- Stepping away when I'm away, or coming back when I'm not, changes nothing.
- The choir's screen and the stage show who is away. If I am, they say so and offer "I'm back", and so does the screen of a performance that's over.

**The final chart**
- The chart and its table tell apart a move that was chosen, one that was sung for someone, and being passed over. A stand-in's moves count as chosen.
- Each strike has a diamond, in its singer's color, in its verse and on its pitch. Two in one verse go side by side, and the marks for moves that weren't chosen go under a diamond on their pitch, so nothing hides one.

**Changing the host.** All of this works during a performance too.
- The host can hand the choir to any other person in its ring, after confirming.
- Any other person in the ring can ask whether the host is still there. While that question stands, asking again changes nothing. The choir's screen tells everyone who asked, and from when the choir can be taken over, and the host's list of choirs marks it. No mail is sent.
- The question ends when the host answers "I'm still here", when the host begins a performance, or when the host changes. Nothing else ends it: not the asker's leaving, the host's stepping away or coming back, or staff's disabling the host, as they may any member.
- Once it has stood for seven days by the clock, any person in the ring but the host may take over, after confirming, even one who joined after it was asked. That never happens by itself, and until someone does it the host can still answer. If two try at once, one becomes host and the other is told so.
- A new host has all of a host's powers at once, and open screens follow without a reload. The choir's screen announces the change. The old host is then a singer like any other.
