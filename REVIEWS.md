# Reviews

## 2027-01-09, at 83d3567
Three small bugs, all at the page. I found no leaked secret, wrong pitch, wrong verdict, lost data or panic.

**Tried, on the built server:** 60 random performances of 3 to 12 voices against a model of my own, with everyone choosing at once, races for the fork's last use, and three `kill -9`s in mid-performance. A stranger on 15 routes, an admin on a choir, staff inviting an existing member or an invited admin, extreme verse numbers, and a record of 1,500 performances.

**In Chromium:** double clicks and taps, dragging, removing, leaving, disbanding, signing out with a reading open in another tab, and sorting the table. Long, alike, invisible, right-to-left and HTML names, in a ring of twelve, at widths from 390 to 1920.

**In scenes:** late, lost and repeated requests, going offline, hidden tabs, restarts, Back, questions left open while the verse ends, and an encore from an old chart.

The Larks below are Ann (the host), Bo, Cy and Di.

### Bugs, worst first
1. **A change of mind, just as a verse ends, counts as the next verse's choice.**
   - Input: Ann sings with two stand-ins. In verse 1 she clicks "Go up", and corrects it to "Go down" 0.27 seconds later (or 0.44).
   - Right: verse 2 is still open, with no choice from her. Rule 7 says that a choice meant for one verse never counts in another, and she has had no time to read verse 2.
   - Seen: verse 1 is sung as up and verse 2 as down, and she's in verse 3. That can't be undone. On a slow network such a second click is refused, with "The choir is on verse 2 now. Listen again."
   - With friends: Ann has chosen up, and clicks "Go down" a moment after the last singer's choice has turned her screen to verse 2. Verse 1 stays up, and down is saved for verse 2 with no notice. It stands unless she spots it before the others choose.
2. **Covering and going on also hit someone whom the question didn't name.**
   - Input: Bo steps away in verse 1. Ann and Di choose, and a minute passes. Ann presses "Cover for them", and is asked "Cover for Cy?". Bo presses "I'm back". Two seconds later Ann presses "Cover", with the question still naming only Cy.
   - Right: Bo isn't covered for until Ann has been asked about him. She agreed only to Cy, and the fork and "Begin the performance" both refuse when what was agreed to has changed.
   - Seen: "Away: Bo and Cy." Bo is sung for in that verse, and is away again just after coming back. Likewise, "Go on without Cy?" passes Bo over too.
3. **The final chart hides one of two strikes.**
   - Input: Bo and then Ann strike the fork in verse 1, while they're level with each other. The performance is sung to its end.
   - Right: both strikes can be seen, each in its singer's color. The finished screen tells who struck the fork in no other way.
   - Seen, at 1280 wide: one diamond, in Ann's color. Bo's is 3 pixels under it, so only a sliver of its white edge shows, and it looks as if he never struck. With twelve voices it's 2 pixels.

### For the owner to decide
The first four are as NOTES.md has them, but could hurt a user. I saw each of them.
- **The tracked pitch can be far from the true one.** Every verse drops everyone. Ann strikes in verse 1, goes up, and then holds. In verse 8 her stage says "By your moves, you are on the true note", and she's 7 steps flat. The stage warns in smaller print that she may be flatter, and her notes don't. The ticket asks for "where my voice stands", so the open question in NOTES.md needs an answer.
- **A host can lose the choir and its charts without ever seeing the question.** Bo asks whether Ann is still there, and leaves. Seven days later Eve joins with the invitation code, takes over at once and disbands the choir. No mail is sent, and the stage doesn't show the question: in another scene Ann chose a move an hour before the deadline, saw nothing, and was taken over.
- **The minute runs while the server is down.** After an outage of 61 seconds, Ann, who had chosen, at once covered for the other three.
- **Stepping away earns no fresh minute.** All four step away and return an hour later, and the first to choose at once passes over the rest. The last ticket confirms this rule.
- **A singer can miss the next performance's start.** Bo's tab is on the stage, and is hidden or offline while the host calls off and begins again. Back at it, he's left on the old performance with "Take your place", while his minute runs. The same happens if it's hidden through the last verse and an encore. A hidden tab on the choir's screen is taken to the stage.
- **Names are cut to ten characters** in the notes, the ring's picture and the final table, even where there's room. Between Christopher Lee and Christopher Wu, both lines of each note begin "Christoph…".

## 2027-01-09, at 2cfe296
A second review of the same code, which looked where the first didn't. Two bugs: one blocks the release that README.md recommends, and one is cosmetic. I found no leaked secret, wrong pitch, wrong verdict, lost data or panic. The three bugs above haven't been fixed.

**Tried, as whoever runs it:** `stet release`, both open to anyone and by invitation only. Upgrades from 52baa50 and 62b1eb8 in mid-verse with the old page still open, and going back again. A data file that's cut short, empty, missing or has one bit changed, a linked data folder, and two servers on one folder. `stet deploy docker` doesn't run in this copy of Stet, so I haven't tried it or out/backup.

**On the built server:** the drops of 200 performances in each hall, against its odds. A record of 45,000 performances, which I listed, watched, restarted with and disbanded. Empty, huge and malformed text on 13 routes, another person's idempotency key, and a cross-site request. Joining with an address that's invited or taken, and a member's address as ADMIN_EMAIL.

**In Chromium:** the notes that really sound for "Listen" and "Hear it back". Singing by keyboard, and holding Enter down. The host's deadline in other time zones, a session that ends on the stage, creating an account from an invitation's link, and bad addresses. Dark mode, a width of 320, and whether the moves shift under a finger on a phone.

### Bugs, worst first
1. **The invitation-only site that README.md recommends can't be released as it says.**
   - Input: follow "Putting it online". In a clean checkout, set `anyone_may_join` to false in share/joining.stet, and run `stet release`, or `stet release --verify --target x86_64-linux-gnu`.
   - Right: a release in out/, as `stet release` gives with the setting left true. README.md says that a public site had better do this, and it's the only guard that it offers against a stranger filling the server's memory.
   - Seen: "The release wasn't built", and "release: FAILED at src/choirs.tests:45". `stet test src share` then has 116 failed and 61 passed, so the gate would also refuse a commit with that setting.
   - The server itself worked when I made it with `stet build`: it refused a visitor, and an invited person chose a password and signed in.
2. **A long name runs off the invitation's screen on a phone.**
   - Input: a host whose name is "christopher.featherstonehaugh@example.com" sends the choir's link, and a friend opens it at 390 wide.
   - Right: the name wraps, as it does on the choir's screen and in the list of choirs. A name may have 100 characters.
   - Seen: it runs out of the card and off both edges of the screen, and the page scrolls sideways. With 100 letters the page is 1,342 wide. A choir's name of one long word is likewise cut off in the question "Leave …?". The buttons still work.

### For the owner to decide
I saw each of these. None breaks a numbered rule in NOTES.md.
- **Staff can take a choir by disabling its host.** Sam is staff, and sings in the Larks. He asks whether Ann is still there and disables her account, so that she can't answer. Seven days later he takes over and disbands the choir (seen in a scene). NOTES.md says that staff have no more say in a choir than a stranger.
- **Leaving dodges being removed.** Ann is asked "Remove Di from the choir?", and Di leaves before she answers. The question closes with "This page changed before you could answer", the code stays the same, and Di rejoins with it. The server would replace the code for someone who has just left, but the page never asks it to, and doesn't suggest "New code".
- **Starting over changes the hall.** Ann calls off a performance in the sunken abbey, lands on the choir's screen, and presses "Begin the performance". It begins in the chapel. That's as NOTES.md has it, but it's the slip that the last ticket mended for "Encore?".
- **A pasted link is taken for a bad code.** The invitation's link, put in the field "Invitation code", is refused. So is the right code with a tab or a non-breaking space after it.
