# Notes

## Open questions about the spec
- **May a newcomer take over at once?** We say yes, since the ticket says any person in the ring. So once a question has stood for seven days, anyone who has the code can join a resting choir, take it over and disband it. The alternative is to require that they were in the ring when it was asked.

## Who may see and do what
- **A visitor** can create an account and sign in, and sees nothing else.
- **Anyone signed in** can found a choir, which makes them its host. With a choir's invitation code they see its name, host and size, and can join it.
- **A singer** sees their choir's ring, invitation and past charts, and can leave. In a performance they hear their two neighbors, choose, and may strike the fork. They see who has chosen and who has struck the fork. They can ask whether the host is still there, and take over if that goes unanswered.
- **The host** is a singer who also arranges the ring, removes singers, adds stand-ins, replaces the invitation, begins and calls off performances, and hands on or disbands the choir. The host hears no more than anyone else.
- **Staff and admins** look after accounts. They have no more say in a choir than a stranger.

## Rules that always hold
1. Everyone starts on the true note.
2. A performance has eight verses, and each drops at least one voice by one step.
3. Until the end, I'm told only whether each neighbor is higher, lower or level. I'm not told who was dropped, what anyone else chose, or anyone's pitch.
4. Nobody chooses for me, and my choice moves only my voice, by one step at most.
5. Adjustments all apply together. Nothing that I hear changes until the verse ends.
6. A verse ends when everyone has chosen. Nobody is passed over before they've had a minute.
7. A choice or a fork that was meant for one verse never counts in another.
8. The fork is used at most twice in a performance, so two singers can't both spend the last use.
9. The fork tells me my true pitch, and tells nobody else, though the final chart may show what it read.
10. The choir wins if every voice ends within one step of the true note, and only then.
11. What has been sung is never rewritten, and nor are a performance's drops, its ring or its hall.
12. Only the host changes a choir, except that I can join or leave it myself, ask whether the host is still there, and take over. Nobody else can put me in one.
13. Nobody stands in a ring twice. A choir always has exactly one host, who is a person in its ring.
14. Nobody outside a choir sees its ring or its performances.
15. A person who is removed can't come back with any code that they saw.
16. Nobody gets my choir unless I hand it to them, or I've left the question unanswered for seven days.
17. A change of host leaves the ring, the invitation, the record and any performance as they were, and tells nobody a secret.

## Other rules that a user would notice
- A ring has room for 12 voices, and needs 3 to sing, so that everyone has two different neighbors.
- I can be in up to 100 choirs, including those that I host.
- Names may repeat, and a person can be called "You" or "Echo".
- A choir can give any number of performances, one at a time. Meanwhile nobody joins, leaves or changes places, and it can't be disbanded.
- A verse may drop every voice.
- I can change my choice until the verse ends.
- After a minute, anyone who has chosen may go on without the rest, who hold. The minute runs by the clock, even while the server is down.
- The choir sees who struck the fork, and in which verse.
- The fork reads my pitch after this verse's drop and before my adjustment. I can't strike it twice in one verse, since it would say the same.
- If someone uses the fork while I'm reaching for it, I'm told, and nothing is spent until I ask again.
- A stand-in hears what a person would. It goes up if a neighbor is higher, and otherwise holds. It never uses the fork. There are five of them.
- The host picks a hall for each performance. In the chapel, 15% of verses drop every voice, and the rest drop up to a third of them. In the cathedral that's 25% and a half, and in the sunken abbey 35% and two thirds.
- When the host begins, anyone who is looking at the choir, or at one of its performances that's over, is taken to the stage.
- The host can call off a performance even in its last verse. It then has no chart, and counts as neither won nor lost.
- A newcomer sees the choir's earlier charts. Someone who leaves or is removed sees none.
- Someone who leaves can come back with the same invitation. Removing a person replaces it, so friends who haven't yet joined need the new one. Removing a stand-in doesn't.
- The host can't leave without first handing the choir on. Disbanding a choir deletes its performances.
- The host can hand the choir to any other person in its ring, after confirming, but never to a stand-in.
- Any other person in the ring can ask whether the host is still there. While that question stands, asking again changes nothing.
- The choir's screen tells everyone in it who asked, and from when the choir can be taken over. The host's list of choirs marks it too. No mail is sent.
- The question ends when the host answers "I'm still here", when the host begins a performance, or when the host changes. Nothing else ends it, not even the asker's leaving.
- Once it has stood for seven days by the clock, any person in the ring but the host may take over, after confirming. That never happens by itself, and until someone does it the host can still answer. If two try at once, one becomes host and the other is told so.
- Handing on, asking, answering and taking over all work during a performance too.
- A new host has all of a host's powers at once, and open screens follow without a reload. The choir's screen announces the change. The old host has none, keeps their place in the ring, and can leave or be removed like anyone else.
