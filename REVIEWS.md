# Reviews

## 2027-01-08, of 4b03dfe (after corrections were added)

**No bug found.**

### For the owner to decide
NOTES.md names each of these, so they aren't listed as bugs. I saw them all, and the worst is first.

1. **A slow confirmation can stop the host from correcting a knockout to the right player.** This is the open question in NOTES.md, and it needs no mistake beyond the one that's being corrected.
   - Hal, Ann, Bo, Cy and Di play for 100 a head. Ann names Bo, though Cy did it. Later Cy names Di. Di confirms, and then Bo does. Hal corrects Ann's knockout to Cy.
   - The picker leaves Cy out, and the server says "Cy was already out before that knockout." Yet Cy reported after Ann, and the board has Ann 5th and Cy 4th.
   - If Bo confirms before Di, the same correction is accepted: Cy has banked 50, and Di 75 with 175 on her head. Those are also the points if Ann names Cy in the first place.
   - The ticket says "any of the night's other players", and Cy wasn't out when Ann was, so SPEC.md doesn't forbid it. Hal's only way is to undo back to Cy's knockout and enter them all again, which the ticket set out to end. But the ticket also says that a knockout keeps its position, and here the two pull apart. Should "already out" go by the order of the reports?
   - The same wall is met before a knockout counts. If Bo disputes Ann's report and Cy goes out meanwhile, Hal can't reassign it to Cy. Nor can Ann name Cy once he's out. Both are told that the host can undo Cy's knockout.
2. **A guest whose invitation was withdrawn can still play, and nobody can claim their points.** Hal invites Di at a mistyped address, seats her, and withdraws the invitation. He can't invite her afresh while she has the seat. If he starts the night without unseating her, it starts, and she banks points. From then on the name Di is refused for any invitation, even to the same address. Should a night start with such a seat?
3. **A host can take points with nobody's say.** Hal corrected a knockout that Di had made, naming himself, and closed the night, and the admin was then refused a correction. The story shows it. A host can also enable a player whom an admin disabled, which no story shows. The owner has already accepted both as known limits.

### What I tried
- **The built server against a model of my own:** 200 nights of 2 to 9 players, at 1 to 100,000 a head, with 7,760 fair and unfair reports, answers, rulings, undos and corrections, and 10 kills. Every refusal, bounty, place and open report agreed, and so did the standings and rivals.
- **Two callers at once, and repeats:** 60 races of two confirmations, a take-back, a ruling and a correction that was sent twice. Each ended in a right state, with one entry for the correction.
- **Strangers:** a visitor, a player and an admin calling the host's routes; a host inviting again or withdrawing a host or an admin; an invited guest joining by the form; ADMIN_EMAIL set to a player's address.
- **Saved data:** a night in play from before turns and split pots (019a8a3), which I upgraded, corrected, restarted and undid. A second server on the same folder waits. With the log cut short, the server refuses to start after a clean stop, and after a kill it starts with a warning.
- **The page,** in scenes and in Chromium at 360 to 1200 wide: double clicks, questions left open while the table changes, a late request, ten minutes offline, far time zones, the year 9999, bad addresses, long names and markup in names, and 30 players. The only flaw was slight: at a table of 30, "+100,000" runs a little over the edge of its plate.
