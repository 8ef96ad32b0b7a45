# Notes

README.md explains the words *victim*, *victor*, *count*, *turn*, *newcomer* and *guest*.

## Rules that always hold

### Who may see and do what
- A visitor sees only the sign-in form, and a newcomer sees nothing of the league.
- A player sees every night and every standing. They take or give up their own seat, report their own knockout and nobody else's, and confirm or dispute a report that names them among its victors.
- A host is a player who can also plan nights, invite people, let them in, and disable or enable a player. Only hosts and admins see email addresses.
- Only a night's own host changes its details, seats others, starts it, rules on a knockout, corrects or undoes one, and closes or cancels it. A host who loses that role stops running their nights.
- An admin is a host who can also give roles, take over someone else's night and end the season. Only an admin makes anyone a host or an admin.
- Nobody is made a newcomer again. Someone who leaves is disabled.

### Names
- No two players share a name. Case, extra spaces and invisible characters don't make a name different.
- Nobody is given a name that has only spaces and invisible characters, by joining, by an invitation or by a change of name.

### Guests
- An invitation never puts another name on a guest's seat or points. Once they have a seat on any night, one to their address under a different name is refused, in words that name them. Their own name sends a new link, and keeps the spelling that they have. That goes for a blank one that an earlier release saved too, or they could never sign in to change it. A guest with no seat takes the name of their latest invitation.
- An invitation never lowers anyone's role. Only an admin can invite a guest again who was invited as a host or an admin.
- An invitation can't be withdrawn once the guest has played, since their points would be lost to them. A host can send it again, or disable them, which ends their link.
- A guest whose invitation is withdrawn keeps their seat until the host unseats them, and their name for as long as they have a seat on any night. No night starts with such a guest, and the refusal names each one.

### Points
- Every player starts the evening with the same bounty, and bounties and banked points always add up to what the evening started with.
- A knockout hands out exactly the victim's bounty, and only to its victors, in equal shares that are rounded down. Each banks half of their share, rounded down, and the rest of it goes on their head.
- Points left over from the division go on the victors' heads, one each, in the order in which they took their seats. The order of naming or confirming makes no difference.
- After a correction or a ruling, everyone's bounty and banked points are what they would have been if those victors had been named in the first place.
- When the host closes the night, whoever is still in banks their own bounty.
- A season total is what that player has banked on the season's nights.

### Knockouts
- Nobody is knocked out twice, by themselves, or by someone who is already out. A knockout has one victor or several, with no limit, and they're all different.
- A report moves no points, and its victim stays in, until every one of its victors has confirmed it themselves or the host rules on it. Meanwhile the victim can be named as a victor, and confirm that.
- A player has one open report at most, and it only names players who are still in. Reports can't go round in a circle by way of any victor.
- The host can correct a knockout to any other player who was still in when it counted, or who is placed above its victim and so wasn't out yet. A report can be settled for just those to whom it could be corrected if it counted as it stands. A knockout that the host enters with no report only names those who are in.
- Knockouts keep the order in which they counted, unless the host names a victor whose own counted earlier. That knockout then moves to just before the first of its victors' own. So do any in between that fed its victim's bounty, directly or through others, in their order. A later correction doesn't move them back.
- Points and undo follow that order. Only its latest knockout can be undone, which takes it back from every victor, and leaves the game exactly as if it had never counted.
- A correction changes only a knockout's victors. Every knockout keeps its victim and its turn, nothing moves but as above, and open reports keep their answers.

### Places
- The same reports give the same places, in whatever order they are confirmed.
- Nobody is placed below someone they knocked out or helped to knock out, and no two players who are out share a place.
- An earlier release gave places in the order that knockouts counted. The knockouts that it saved keep those places.

### Nights and their stories
- While a night is in play, its players, its starting bounty and its details don't change. A closed night never changes.
- Every knockout, correction, undo, dispute, ruling and change of stage or host is in the night's story, with who did it and when.
- Nothing is taken out of a night's story, unless the whole night is canceled. That's only possible while its seats are open, and never once the story has a knockout, a dispute or a ruling, even one that was undone. Such a night can be reopened and given a new date instead.

## Other rules

### Planning and closing a night
- Whoever plans a night hosts it and has the first seat, which they can give up. It takes two players to start.
- A night can't be put on a date that has passed in every time zone. The host can start it on any day.
- Someone who is disabled keeps their seat until the host unseats them, and can play and bank points there.
- The host can reopen the seats for a latecomer, unless a knockout counts or a report is open.
- A night can't be closed while a report is open.
- The host can call a night early, even with no knockout. Everyone still in shares first place, and nobody is its winner.

### Reports and rulings
- Each victor can change their answer either way until the report counts, and their latest one stands. Giving the same answer again changes nothing. A report is disputed while any victor disputes it.
- A player can take their report back until it counts, even if it's disputed. A report that's taken back or thrown out loses its answers.
- A player's knockout waits for every open report that names them among its victors, even one that they've confirmed, so that their bounty is complete. While it waits, nobody can confirm it, and the host can only throw it out. It can still be disputed, and confirmations already given stand.
- The host can count a report as it stands, settle it for other victors, throw it out, or enter a knockout with no report. Until the close they can also undo knockouts, and correct any that still counts, any number of times. None of these needs a confirmation.
- Correcting a knockout to the victors that it already has changes nothing, and adds nothing to the story.

### Turns and places
- A report keeps its turn if it's disputed, or settled for other victors. It loses it if it's taken back or thrown out, and so does a knockout that's undone.
- Places are given from last upward, in the order of the turns. But before a player is placed, everyone they knocked out, alone or with others, who has no place yet is placed, by these same rules.
- Only knockouts that count give places, so a place can still move during play.

### The table and the story
- The most wanted are those with the largest bounty, unless everyone who is still in has the same. During play a phone names them all above the drawn table, with that bounty and what it pays. What a bounty pays is what a sole victor would bank.
- An open report shows who has confirmed, who disputes it and who has yet to answer. A victor reads what they'd bank and add to their bounty, except while the report waits, when the bounty isn't known. The calendar asks a victor for an answer until they've given their own.
- A list of victors offers only those who can be named, and tells the host if it leaves someone out. One tap names a sole victor, and ticking two or more names a split pot. Someone who can no longer be named loses their tick.
- Wherever a knockout's victor is named, all of them are, in the order of their seats.
- The story has one entry for a knockout, which says by name what each victor banked and added to their bounty. If a settled report moves, its entry also says that the points were worked out again. Each dispute has an entry, but a confirmation only has one if it makes the knockout count.
- A correction adds one entry, which names the host, the victim, and the old and new victors. Earlier entries keep their words and amounts. The knockout's own is marked "Corrected", and stays so if it's corrected back or undone. An undo names the victors that the knockout has by then.
- The story keeps the order in which things were done, so after a move the Undo button needn't be on its latest knockout.

### Seasons and players' pages
- A night counts for the season in which play starts, and its points count as soon as they're banked. Players with the same total share a rank, and those who share the first have all won the season.
- A season can only be ended once it has had a night, and while none is in play. That can't be undone.
- A season's standings open on their first page, with the leader first, and don't change page as points arrive.
- A player has a page once a night has started with them at its table.
- Each victor is credited with one knockout. Among rivals, each has won once against the victim, who has lost once to each.

### Choosing a name
- Names have up to 30 characters. The invisible ones are the control characters and those that Unicode calls default ignorable, and the blank Braille cell (U+2800) counts as a space.
- A newcomer whose name is taken has to change it before they're let in.
- An admin who is added by the settings is called Admin, or Admin 2 and so on if that's taken.

## Known limits
- A host may rule on their own dispute, and nobody corrects a closed night, not even an admin. The only check is that the story shows each ruling with the host's name.
- Any host may disable or enable a player, even one at another host's table or one whom an admin disabled. No story tells of it.
- A guest's points and name stay with the account under which they played, even if its address was wrong or its invitation was withdrawn. Nobody can change an address or merge two accounts.
- What an earlier release saved can break the rules about names and guests. A name that shows as nothing or as another's stays until its owner changes it, and a newcomer can be let in under a blank one. A night that started with a withdrawn guest can be played to its end.
- Players are friends, so nothing guards against look-alike names, such as by Cyrillic letters, or against a story that's made very long.
