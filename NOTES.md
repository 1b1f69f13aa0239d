# Notes

## Open questions about the spec
- **May "some voices" be all of them?** We say yes: each verse drops at least one voice, and now and then all. Otherwise a ring of three could never lose, since everyone hears everyone.
- **Is it a secret who used the fork?** We say no. The choir sees who struck it and in which verse, which tells them whom to follow. Only the reading is secret.
- **Does a reading stay secret after the end?** It can't. The final chart shows every pitch, so it shows what the fork read, to later newcomers too. The alternative is never to say who struck it or when.
- **What if a singer walks away?** The brief has no timer. After a minute, anyone who has chosen may go on without the rest, who hold. The minute is by the clock, so it also runs while the server is down.
- **What if the host walks away, or a singer wants out?** Nobody else can become host, so a choir whose host is gone or disabled never begins again. To leave during a performance, a singer has to see it out, which takes up to eight minutes alone. The alternatives are to hand on the choir, and to let a leaver's voice hold.
- **May a host call off a performance that looks lost?** We say yes, even in the last verse, and the record doesn't count it as a loss. The alternative is to count it once a verse has been sung.
- **How much may one account keep?** Choirs are limited to 100, and performances aren't. A script can add 50,000 a day, after which the choir's record is a reply of 3.5 MB, and anyone can make more accounts. The alternatives are a limit, dropping the oldest charts, or joining by invitation only.
- **Must names differ?** We say no. A person can be called "You" or "Echo", and two long names that begin alike are shortened alike, so that only their colors tell them apart.

## Who may see and do what
- **A visitor** can create an account and sign in, and sees nothing else.
- **Anyone signed in** can found a choir, which makes them its host. With a choir's invitation code they see its name, host and size, and can join it.
- **A singer** sees their choir's ring, invitation and past charts, and can leave. In a performance they hear their two neighbors, choose, and may strike the fork. They see who has chosen and who has struck the fork.
- **The host** is a singer who also arranges the ring, removes singers, adds stand-ins, replaces the invitation, begins and calls off performances, and disbands the choir. The host hears no more than anyone else.
- **Staff and admins** look after accounts. They have no more say in a choir than a stranger.

## Rules that always hold
1. Everyone starts on the true note.
2. A performance has eight verses, and each drops at least one voice by one step.
3. Until the end, I'm told only whether each neighbor is higher, lower or level. I'm not told who was dropped, what anyone else chose, or anyone's pitch.
4. Nobody chooses for me, and my choice moves only my voice, by one step at most.
5. Adjustments all apply together. Nothing that I hear changes until the verse ends.
6. A verse ends when everyone has chosen. Nobody is passed over before they've had a minute.
7. A choice or a fork that was meant for one verse never counts in another.
8. The fork is used at most twice in a performance, so two singers can't both spend the last use.
9. The fork tells me my true pitch, and tells nobody else.
10. The choir wins if every voice ends within one step of the true note, and only then.
11. What has been sung is never rewritten, and nor are a performance's drops, its ring or its hall.
12. Only the host changes a choir, except that I can join or leave it myself. Nobody else can put me in one.
13. Nobody stands in a ring twice, and its host is always in it.
14. Nobody outside a choir sees its ring or its performances.
15. A person who is removed can't come back with any code that they saw.

## Other rules that a user would notice
- A ring has room for 12 voices, and needs 3 to sing, so that everyone has two different neighbors.
- I can be in up to 100 choirs, including those that I host.
- A choir sings one performance at a time. Meanwhile nobody joins, leaves or changes places, and it can't be disbanded.
- I can change my choice until the verse ends.
- The fork reads my pitch after this verse's drop and before my adjustment. I can't strike it twice in one verse, since it would say the same.
- If someone uses the fork while I'm reaching for it, I'm told, and nothing is spent until I ask again.
- A stand-in hears what a person would. It goes up if a neighbor is higher, and otherwise holds. It never uses the fork. There are five of them.
- The host picks a hall for each performance. In the chapel, 15% of verses drop every voice, and the rest drop up to a third of them. In the cathedral that's 25% and a half, and in the sunken abbey 35% and two thirds.
- When the host begins, anyone who is looking at the choir, or at one of its performances that's over, is taken to the stage.
- A performance that's called off has no chart, and counts as neither won nor lost.
- A newcomer sees the choir's earlier charts. Someone who leaves or is removed sees none.
- Someone who leaves can come back with the same invitation. Removing a person replaces it, so friends who haven't yet joined need the new one. Removing a stand-in doesn't.
- The host can't leave. Disbanding a choir deletes its performances.
