# Poker Night Bounties

A home poker league, played for points. Knock someone out and you bank half their bounty, while the rest goes on your own head. Those who split a pot share the bounty. Players report and confirm knockouts on their phones, and a live table shows who is worth chasing. The host settles disputes, corrects a knockout that went to the wrong player, and closes the night, and the standings keep the score for the season. NOTES.md has the rules.

Places follow the order of the reports, from last upward. The program knows when a knockout was reported, and not when it happened. Someone who is slow to report can therefore finish above a player who outlasted them, though never above their own victors. A slow answer costs nobody a knockout: the host can name anyone who is placed above the victim, even if their own knockout counted first. The knockout then moves to just before theirs, and the points and undo follow that order.

## Starting it

    ADMIN_EMAIL=you@example.com ADMIN_PASSWORD=… stet run --watch    # http://127.0.0.1:8081
    stet prove && stet test --scripts                                # needs Node 22.15 or later

Sign in as that admin, set your name under your initials, and plan a night. Invite your friends on the People screen, or have them join and let them in there. `stet run` prints the mail that it would send. The server also starts with no settings, but nobody can be let in until it has an admin. Admins give roles, and can demote or disable each other.

## What's proved, and what isn't

A knockout's *victim* is the player who went out, and its *victors* are those who did it. It *counts*, and moves points, once they've all confirmed it or the host rules on it. Its *turn* is when it was reported, or when the host entered it if there was no report. A *newcomer* has joined, but hasn't been let in. A *guest* has been invited, but hasn't accepted.

The first three lists are about the rules as plain functions. That the server hands each request to the right rule, with the night, players and bounty that were asked for, is only tested.

**Proved about the points** (src/pot.stet, src/game.stet and src/order.stet):
- Everyone starts with the same bounty. Bounties and banked points add up to that times the number of players, and none is negative.
- A knockout's victors get equal shares of the victim's bounty, rounded down. Each banks half of their share, rounded down, and the rest goes on their head. Points left over go on their heads, one each, in the order of their seats.
- Together they get exactly that bounty. They all bank the same, and what goes on their heads differs by one point at most. Nobody else's points move, and no bounty is left on someone who is out.
- A knockout has at least one victor, and none twice.
- Nobody is knocked out twice, by themselves, by someone whose own knockout comes before theirs, or by someone with no seat.
- During play the knockout that comes last can always be undone, which takes out just that one. Points and places go back exactly as they were, unless the host has corrected or moved an earlier one meanwhile.
- During play, a knockout that still counts can be corrected to any of the other seated players, each named once, except those whose own knockout comes before it and who are placed below its victim. Every other correction is refused. The list for the host has just those who would be accepted.
- Unless it waits for another, a report can be settled for just those to whom it could be corrected if it counted as it stands.
- A correction changes only that knockout's victors. Every knockout keeps its victim and its turn. They stay in the same order, unless a new victor's own came earlier, and nothing ahead of the first of those moves. The exact order after a move is only tested.
- After any corrections and rulings, everyone has the points that they'd have if the game were played again from the start, in its new order, with those victors named in the first place. That any other order of confirming would have given the same points is only tested.
- At the close, whoever still has a bounty banks exactly that.

**Proved about places** (src/game.stet and src/places.stet):
- Those who are out fill the last places, and no two of them share one. The rest have none until the close, when they share first.
- Nobody is placed below someone they knocked out, alone or with others.
- The same knockouts give the same places, in whatever order they counted.
- The earlier a player's turn, the worse their place, unless some victim that night reported after one of their victors did.
- An earlier release gave places in the order that knockouts counted. Those places are kept, and no move reaches them, so the two rules above don't cover a night that has any.

**Proved about reports** (src/night.stet):
- A report moves no points until it counts.
- A player has one open report at most. It only names players who are still in, so the board always finds their seats.
- A player's knockout waits while any open report names that player as a victor. Otherwise, during play, a victor's confirmation is accepted, and so is a ruling on any knockout that could happen.
- A ruling counts at once, and a confirmation does if all the other victors have confirmed.
- A correction leaves every open report and its answers alone. Picking the victors that a knockout already has changes nothing, and adds nothing to the story.
- A night in play can be closed exactly when no report is open.

**Proved of every change that the server saves,** and also checked at each save (`State.rules` in src/state.stet):
- Nobody reports in another's name. A new report has no answers, and only a victor gives or changes their own. A knockout only counts once every one of its victors has confirmed it, or by the host's ruling.
- A knockout is only added, undone from the end or given other victors, with an entry in the story that says just that. A correction's entry has the victim, and the old and new victors. The order only changes by the move that src/order.stet makes, when the host names a victor who is out, and a settled report's entry then says so.
- The story also gains an entry when a night is started, reopened, closed or taken over, and when a report is disputed or the host throws out someone else's. Each entry has the right person and time, and none is changed or taken out unless the night is canceled.
- A night is never canceled once its story has an entry about a knockout. That every knockout, dispute and ruling is recognized as such an entry is only tested.
- Only a host plans a night. Only its own host, while they have that role, edits it, seats others, starts, reopens, rules, corrects, undoes, closes or cancels. Only an admin takes one over.
- The players, the bounty and the details are fixed during play. A night in play isn't removed, and a closed one never changes.
- A night counts for the season in which it started. Only an admin ends a season, once it has had a night and none is in play.
- Nobody else changes the name of someone who has a seat on any night, by an invitation or otherwise. Finding their seats is only tested.
- Nobody is given a name that shows as nothing. For a new account that's checked on every call. Which characters show as nothing is only tested.

**Proved about roles and accounts** (src/main.stet, src/people.stet and src/hosting.stet):
- A night only starts if everyone at its table has an account, so never with a guest whose invitation was withdrawn.
- Only an admin makes anyone a host or an admin, by an invitation or a change of role. Whoever runs the server can also add an admin, by its settings.
- Nobody is turned back into a newcomer, who could take another player's name.

**Proved about what the server sends:**
- The board has each player's bounty, banked points and place, as worked out from the saved night (src/board.stet).
- Any player can get a season's standings. They list everyone who played, once, with the sum of what they banked on that season's saved nights (src/seasons.stet).
- A request can only open a saved night for someone who has been let in. The calendar, board, story, standings, player pages and the host's list of victors give a newcomer the same reply whatever the league has saved (src/privacy.stet).

**Where the proofs stop.** They trust Stet's store and its sign-in, which says who is calling and in what role. They're about calls that don't panic, and one that does saves nothing. That a night has the id it's saved under, and that a new id is free, are checked on every call. `State.rules` is about each change, so it says nothing of how an earlier release changed a night, or of how its rows are converted.

**Only tested:**
- That the server accepts and saves each fair request. That includes an answer that doesn't yet make a knockout count.
- That reports never go round in a circle, and that a chain which isn't one is accepted. Every case is tried for six players with sole victors, and for four with split pots.
- That each knockout gets the right turn. A turn is the id that the store made for the report, and the store promises that those sort in the order they're made.
- The exact places once a victim has reported after one of their victors, or on a night that an earlier release began. Also that working them out always ends.
- That a night which was saved before split pots keeps its points, places, story and open reports, and that one saved before there were corrections can be corrected. Also that a league which has saved a blank name opens, and that its owner can change it.
- The rest of what the board and the standings say: names, who knocked out whom, what a bounty pays, who is most wanted, an open report's answers and shares, wins, counts of knockouts, and the standings' ranks and order.
- The story's words and amounts, which entries are marked as undone or corrected, and what the calendar and the player pages list.
- That a guest who has played keeps their account, and so their points, and that a second invitation never lowers a role.
- Dates, unique names, who may demote or disable whom, who sees email addresses, and that the other routes tell a newcomer nothing.
- Everything that the page shows, including whom it offers for a correction or for an open report, and the page on which a season's standings open.

The tests compare whole seasons on the server with a model that deals chips one at a time, and that says which requests to refuse. They draw histories of invitations, renames and roles too, and cover old screens, races, lost replies, crashes and strangers who call the server.

## Reading the code

Start with src/pot.stet, src/game.stet and src/night.stet, which are the rules as plain functions. Points are worked out from the list of knockouts each time, so no saved total can drift. So are places, which src/places.stet puts in order. src/order.stet says where a knockout goes when the host names a victor who is out. src/state.stet has what's saved, src/night_changes.stet says how a saved night may change, and src/access.stet says who may do what. Most other files in src/ export what the screens in site/src/ call. After a change to a saved type, run `stet accept`.

The page uses Stet's look, data tables, dialogs, menus, toasts, avatars and icons. It leaves out the combobox, and its MultiSelect for a split pot: a table has few players, and large buttons are quicker than typing when you're holding cards. The poker table and the race are drawn by hand, since there's no part for either.

## Putting it online
Stet's pages are experimental, and `stet doc KNOWN.pages` lists their known bugs.

For a hosting service, run `stet release --verify --target x86_64-linux-gnu` and then `stet deploy docker`, which adds a Dockerfile and out/backup. Ship everything in out/, and give it these settings. `stet doc DEPLOY BACKUPS` has the rest.
- HOST=0.0.0.0 serves other machines, and PORT is 8080 by default. HOSTS lists the names that people call it by, separated by commas, such as notes.example.com or a router's nas.lan or nas.fritz.box. The server refuses any other, apart from an address or a local name such as localhost.
- STET_BEHIND_PROXY=https says that a proxy in front of it handles TLS. With no proxy, as on a local network, set it to `none`. Passwords and cookies then travel unencrypted.
- DATA is the folder that it saves in, which has to be on a disk that lasts. After the first start, set DATA_THERE=1, so that it won't start empty if that disk is missing. Back it up with `out/backup --from FOLDER --to NEW_FOLDER`, and never with cp.
- ADMIN_EMAIL and ADMIN_PASSWORD add an admin. Use an address that's yours, since its mail can reset the password. If no admin can sign in, a new address adds another.
- SMTP is the mail relay's HOST:PORT, and SMTP_LOGIN is user:password@HOST if it needs a login. MAIL_FROM is the sender's address, and SITE_URL is where a mail's links lead.
