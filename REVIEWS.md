# Reviews

## 2027-01-08, of bd06931 (a second look, at accounts, mail and a league that has run for years)

**No bug found.** The three questions in the review below are still open.

### For the owner to decide
1. **A second invitation to a guest's address renames that guest with no warning, even on a closed night.**
   - Hal invites Di at smiths@example.com. She wins a night and banks 300 before she accepts. Ivy, another host, then invites Ed at the same address, which he and Di share.
   - Ivy reads "The invitation is on its way." Di is gone from the People screen, the standings give Ed her 300, and the closed night's story says "Ed won". Nothing tells of the change. The name Di can then be given to a new account, which has no points.
   - Had Di accepted, Ivy would have been told that the address has an account. A second invitation also sets the role, so an admin who leaves the form on "player" demotes an invited host.
   - NOTES.md says that "a guest's points and name stay with the account under which they played". The points do, but the name doesn't. I don't count it as a bug, since src/club.tests expects the new name, and it's how a host mends a guest's misspelled one. Should it ask first, or be refused once the guest has a seat?
2. **A player can take a name that shows as nothing, or as another's.** A lone soft hyphen (U+00AD) or Hangul filler (U+3164) is accepted, and the story then reads " knocked out Di". So is "Bo" with a blank Braille cell (U+2800) after it, while Bo is in the league. It takes intent, and the owner has already accepted look-alike names.

### What I tried
- **Mail, through a relay of my own:** 16 odd addresses, recipients that are refused, deferred or hang among good ones, and a kill with mail queued. Every mail that could be sent arrived, and the links that I opened worked, as did the one that `stet run --watch` prints.
- **Accounts:** a change of password with a second session open, a reset link after a disabling, inviting or withdrawing someone who has joined, and ADMIN_EMAIL set to a guest's address.
- **Size:** ten seasons of 52 nights among 60 players, with split pots and early calls, and then a kill. Every standing and every player's totals agreed with my model. The standings, the calendar and a player's page each took 20 ms at most. A table of 200, with a knockout corrected to 199 victors, added up and was as quick.
- **The page in Chromium:** joining, accepting and reporting over plain HTTP at nas.lan; losing a role, a session or the night with a screen or a question open, and then signing in as someone else; seat boxes after a reload, after Back and on a slow network; two tabs editing one night; odd bounties, dates and names; double taps in "Record a knockout"; sorted and paged tables as a night closes or the season changes; and six runs of 50 to 100 random steps, which the last review couldn't finish.
- **Slight flaws:** on a phone, a toast covers the bar at the bottom for a few seconds. Going to another season keeps the table's page, so its standings can open at 51st place. A player's page writes 176562 in its table, and 4,713,838 above it.
- **Not tried:** a backup and its restore, since this toolchain couldn't write out/backup.

## 2027-01-08, of 4b03dfe (after corrections were added)

**No bug found.**

### For the owner to decide
NOTES.md names each of these, so they aren't listed as bugs. I saw them all, and the worst is first.

1. **A slow confirmation can stop the host from correcting a knockout to the right player.** This is the open question in NOTES.md, and it needs no mistake beyond the one that's being corrected.
   - Hal, Ann, Bo, Cy and Di play for 100 a head. Ann names Bo, though Cy did it. Later Cy names Di. Di confirms, and then Bo does. Hal corrects Ann's knockout to Cy.
   - The picker leaves Cy out, and the server says "Cy was already out before that knockout." Yet Cy reported after Ann, and the board has Ann 5th and Cy 4th.
   - If Bo confirms before Di, the same correction is accepted: Cy has banked 50, and Di 75 with 175 on her head. Those are also the points if Ann names Cy in the first place.
   - The ticket says "any of the night's other players", and Cy wasn't out when Ann was, so SPEC.md doesn't forbid it. Hal's only way is to undo back to Cy's knockout and enter them all again, which the ticket set out to end. But the ticket also says that a knockout keeps its position, and here the two pull apart. Should "already out" go by the order of the reports?
   - The same wall is met before a knockout counts. If Bo disputes Ann's report and Cy goes out meanwhile, Hal can't reassign it to Cy. Nor can Ann name Cy once he's out. Both are told that the host can undo Cy's knockout.
2. **A guest whose invitation was withdrawn can still play, and nobody can claim their points.** Hal invites Di at a mistyped address, seats her, and withdraws the invitation. He can't invite her afresh while she has the seat. If he starts the night without unseating her, it starts, and she banks points. From then on the name Di is refused for any invitation, even to the same address. Should a night start with such a seat?
3. **A host can take points with nobody's say.** Hal corrected a knockout that Di had made, naming himself, and closed the night, and the admin was then refused a correction. The story shows it. A host can also enable a player whom an admin disabled, which no story shows. The owner has already accepted both as known limits.

### What I tried
- **The built server against a model of my own:** 200 nights of 2 to 9 players, at 1 to 100,000 a head, with 7,760 fair and unfair reports, answers, rulings, undos and corrections, and 10 kills. Every refusal, bounty, place and open report agreed, and so did the standings and rivals.
- **Two callers at once, and repeats:** 60 races of two confirmations, a take-back, a ruling and a correction that was sent twice. Each ended in a right state, with one entry for the correction.
- **Strangers:** a visitor, a player and an admin calling the host's routes; a host inviting again or withdrawing a host or an admin; an invited guest joining by the form; ADMIN_EMAIL set to a player's address.
- **Saved data:** a night in play from before turns and split pots (019a8a3), which I upgraded, corrected, restarted and undid. A second server on the same folder waits. With the log cut short, the server refuses to start after a clean stop, and after a kill it starts with a warning.
- **The page,** in scenes and in Chromium at 360 to 1200 wide: double clicks, questions left open while the table changes, a late request, ten minutes offline, far time zones, the year 9999, bad addresses, long names and markup in names, and 30 players. The only flaw was slight: at a table of 30, "+100,000" runs a little over the edge of its plate.
