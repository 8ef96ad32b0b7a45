# Notes

## Open questions
None.

## Rules that always hold

### Who may see and do what
- A visitor sees only the sign-in form. Someone who has joined sees nothing of the league until a host lets them in.
- A player sees every night and every standing. They take or give up their own seat, report their own knockout, and confirm or dispute a report that names them among its victors.
- A host is a player who can also plan nights, invite people, let them in, and disable or enable a player. Only hosts and admins see email addresses.
- Only a night's own host changes its details, seats others, starts it, rules on a knockout, corrects or undoes one, and closes or cancels it.
- An admin is a host who can also give roles, take over someone else's night and end the season.
- Only an admin makes anyone a host or an admin.

### Names and guests
- Nobody is given a name that has only spaces and invisible characters, by joining, by an invitation or by a change of name.
- An invitation never puts another name on a guest's seat or points, and never lowers anyone's role.
- No night starts with a guest whose invitation was withdrawn.

### Points
- Every player starts the evening with the same bounty.
- A knockout hands out exactly the victim's bounty, and only to its victors. They all bank the same, and what goes on their heads differs by one point at most.
- The bounty is divided into equal shares, rounded down. Each victor banks half of their share, rounded down, and the rest of it goes on their head.
- Points left over from the division go on the victors' heads, one each, in the order in which they took their seats. The order of naming or confirming makes no difference.
- Bounties and banked points always add up to what the evening started with.
- After a correction or a ruling, everyone's bounty and banked points are what they would have been if those victors had been named in the first place.
- The last player banks their own bounty, when the host closes the night.
- A season total is what that player has banked on the season's nights.

### Knockouts
- Nobody is knocked out twice, by themselves, or by someone who is already out. When the host corrects a knockout or settles a report, someone who is placed above its victim wasn't out yet, even if their own knockout counted first.
- Nobody reports a knockout in someone else's name.
- A knockout has one victor or several, with no limit, and they're all different.
- A knockout only counts once every one of its victors has confirmed it themselves, or the host rules on it.
- A report moves no points until it counts. A player has one open report at most, and it only names players who are still in.
- Knockouts keep the order in which they counted, unless the host names a victor whose own counted earlier. That knockout then counts as just before the first of its victors' own. So do any in between that fed its victim's bounty, directly or through others, in their order.
- Undoing the latest knockout in that order takes it back from every victor, and leaves the game exactly as if it had never counted.
- A correction changes only a knockout's victors. Every knockout keeps its victim and its turn, nothing moves but as above, and open reports keep their answers.
- Every knockout, correction, undo, dispute, ruling and change of stage or host is in the night's story, with who did it and when.
- While a night is in play, its players, its starting bounty and its details don't change.
- A closed night never changes.
- Nothing is taken out of a night's story, unless the whole night is canceled. That's only possible while its seats are open, and never once the story has a knockout, a dispute or a ruling, even one that was undone.

### Places
- The same reports give the same places, in whatever order they are confirmed.
- Nobody is placed below someone they knocked out or helped to knock out, and no two players who are out share a place.
- Knockouts that counted while places went by the order of counting keep those places.

## Other rules
- A knockout takes its turn from when its report was made, even if that was disputed, or settled for other victors. One that the host enters with no report takes its turn from when it's entered.
- A report that's taken back or thrown out loses its turn and its answers. A knockout that's undone loses its turn too.
- Places are given from last upward, in the order of the turns. But before a player is placed, everyone they knocked out who has no place yet is placed, by these same rules. Each victor of a shared knockout knocked its victim out.
- Only knockouts that count give places, so a place can still move during play. Points and undo follow the order in which knockouts count. The story keeps the order in which things were done, so after a move the Undo button needn't be on its latest knockout.
- The most wanted are those with the largest bounty, unless everyone who is still in has the same. During play a phone names them all above the drawn table, with that bounty and what it pays.
- What the table says a bounty pays is what a sole victor would bank.
- A player can take their report back until it counts, even if it's disputed. Reports can't go round in a circle by way of any victor.
- Each victor answers for themselves. Until the report counts they can change their answer either way, and their latest one stands. Giving the same answer again changes nothing.
- A report is disputed while any victor disputes it. Each dispute goes in the story, and a confirmation only does if it's the one that makes the knockout count.
- A player's knockout waits for every open report that names them among its victors, even one that they've confirmed, so that their bounty is complete. While it waits, nobody can confirm it and the host can't count it. It can still be disputed, and confirmations already given stand.
- The host can count a report as it stands, settle it for a different set of victors, or enter a knockout with no report. None of these needs a confirmation.
- The host can settle a report for anyone who is in, or who would be placed above its victim if it counted as it stands. If that moves it, its entry says that the points were worked out again. A knockout that the host enters with no report only names those who are in.
- An open report shows who has confirmed, who disputes it and who has yet to answer. A victor reads what they'd bank and add to their bounty, except while the report waits, when the bounty isn't known. The calendar asks a victor for an answer until they've given their own.
- Naming a single victor is one tap in the list of players, and a split pot is chosen in the same list, by ticking two or more. Someone who goes out while they're ticked is dropped, unless the host may still name them.
- Wherever a knockout's victor is named, all of them are, in the order of their seats. The story has one entry for a knockout, which says by name what each victor banked and added to their bounty.
- Each victor is credited with one knockout. Among rivals, each has won once against the victim, who has lost once to each.
- The host can undo knockouts until the night is closed, from the latest back. An undone knockout doesn't count, and its victim is in again.
- Until the night is closed, its host can correct any knockout that still counts, any number of times, and nobody confirms that. It can go to anyone who was in when it counted, or whom the board places above its victim. The list of players leaves out the rest, and says so. A knockout that has moved doesn't move back when it's corrected again.
- A correction adds one entry to the story, which names the host, the victim, and the old and new victors. Picking the victors that a knockout already has changes nothing, and adds no entry.
- Earlier entries keep their words and amounts after a correction. The knockout's own is marked "Corrected", and stays so if it's corrected back or undone. An undo names the victors that the knockout has by then.
- A player is out only once their knockout counts. Until then they can be named as a victor, and confirm it.
- A night can't be closed while a report is open.
- The host can call a night early, and it pays out even with no knockout. Everyone still in banks their own bounty and shares first place, and nobody is its winner.
- Nobody joins once there's a knockout or an open report. Until then, the host can reopen the seats and start again.
- A night whose knockouts were all undone can't be canceled, only reopened and given a new date.
- Whoever plans a night hosts it and has the first seat, which they can give up. Its details can change until play starts, which takes two players.
- Someone who is disabled, or whose invitation is withdrawn, keeps their seat until the host unseats them. A start is refused in words that name each withdrawn guest, but someone who is disabled doesn't stop it. A night that an earlier release started with a withdrawn guest can be played to its end.
- A night can't be put on a date that has passed in every time zone. The host can start it on any day.
- A host who loses that role stops running their nights, until an admin takes them over.
- A night counts for the season in which play starts, and its points count as soon as they're banked. Players with the same total share a rank.
- A season's standings open on their first page, with the leader first. Points that arrive live leave the page where it is.
- A season can only be ended once it has had a night, and while none is in play. That can't be undone.
- Names have up to 30 characters, and no two players share one. Case, extra spaces and invisible characters don't make a name different, and the blank Braille cell (U+2800) counts as a space. A newcomer whose name is taken has to change it before they're let in.
- The invisible characters are the control characters and those that Unicode calls default ignorable. A name that an earlier release saved stays until its owner changes it, even if it shows as nothing or as another's.
- Once a guest has a seat on any night, an invitation to their address under a different name is refused, in words that name them. Their own name sends a new link, and keeps the spelling that they have. That goes for a blank one that an earlier release saved too, or they could never sign in to change it. A guest with no seat takes the name of their latest invitation.
- An invitation can't be withdrawn once the guest has played, since their points would be lost to them. A host can send it again, or disable them, which ends their link.
- A guest whose invitation is withdrawn keeps their name for as long as they have a seat on any night.
- An admin who is added by the settings is called Admin, or Admin 2 and so on if that's taken.
- Nobody is made a newcomer again. Someone who leaves is disabled.

### Known limits
- A host may rule on their own dispute, and nobody corrects a closed night, not even an admin. The only check is that the story shows each ruling with the host's name.
- A newcomer whose blank name was saved by an earlier release can still be let in under it.
- A guest's points and name stay with the account under which they played, even if its address was wrong or its invitation was withdrawn. Nobody can change an address or merge two accounts.
- Any host may disable or enable a player, even one at another host's table or one whom an admin disabled. No story tells of it.
- Players are friends, so nothing more guards against look-alike names, such as by Cyrillic letters, or against a story that's made very long.
