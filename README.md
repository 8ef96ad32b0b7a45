# Poker Night Bounties

This is a web app for a home poker league that's played for points. Every player starts the evening with the same bounty on their head. If you knock someone out, you bank half of their bounty, and the rest goes on your own head. Players who split a pot share the bounty.

Players report and confirm knockouts on their phones, and a live table shows who is worth chasing. The host settles disputes, corrects mistakes and closes the night. The standings keep the score for the season.

## Trying it

Start the server from this folder. The two settings add its first admin.

    ADMIN_EMAIL=hal@example.com ADMIN_PASSWORD=aces-and-eights stet run

1. Once it prints `ready 8080`, open http://127.0.0.1:8080, and sign in with that address and password. You're called Admin, until you change that under your initial.
2. On the People screen, invite Bo at bo@example.com. No mail is sent, and the server prints it instead.
3. Open the mail's link in a private window, and set a password such as `kings-and-queens`. Press "Sign in with it", and sign in there as bo@example.com.
4. As Admin, go to Nights and press "Plan a night". Say where it is, choose today's date, leave the bounty at 100, and press "Put it on the calendar".
5. Open that night, tick Bo, and press "Shuffle up and deal".
6. Press "I've been knocked out", and pick Bo.
7. As Bo, press "Go to the table", and then "It was me".

Bo has now banked 50 points, and has a bounty of 150. He leads the standings.

The league is saved in data/, so it's still there when you start the server again. Friends can also join by themselves, and a host then lets them in on the People screen. Admins give roles, and can demote or disable each other.

## How a night is scored

A knockout's *victim* is the player who went out, and its *victors* are those who did it. It *counts*, and moves points, once they've all confirmed it or the host rules on it. Its *turn* is when it was reported, or when the host entered it if there was no report. A *newcomer* has joined, but hasn't been let in. A *guest* has been invited, but hasn't accepted. NOTES.md has all the rules.

Places follow the turns, from last upward. The program knows when a knockout was reported, and not when it happened. So someone who is slow to report can finish above a player who outlasted them, though never above their own victors.

## What's proved, and what's only tested

This checks both. It needs Node 22.15 or later, and takes some minutes the first time.

    stet prove && stet test --scripts

**These are proved of the rules, as plain functions:**
- Everyone starts with the same bounty, and bounties and banked points always add up to what the evening started with.
- A knockout gives its victors exactly the victim's bounty, shared as NOTES.md says, and moves nobody else's points. At the close, whoever still has a bounty banks it.
- Nobody is knocked out twice, by themselves, or by someone whose own knockout counts before theirs.
- A report moves no points until it counts, and a night in play can be closed exactly when no report is open.
- Undoing a knockout that has just counted puts the points and the places back.
- The host can correct a knockout, or settle a report that waits for no other, for just those whom NOTES.md allows. Everyone then has the points that they'd get if the game were played again, in its new order.
- Nobody is placed below someone they knocked out, and no two players who are out share a place.
- The same knockouts give the same places, in whatever order they counted. An earlier turn gives a worse place, unless some victim that night reported after one of their victors. Neither covers a night with places from an earlier release, which are proved to stay.

**These are proved of the server:**
- Nobody reports or answers in another's name. A knockout only counts once all its victors have confirmed it, or by the host's ruling.
- Only a night's own host runs it. Only an admin takes one over, ends a season, or makes anyone a host or an admin, though the settings can also add an admin.
- Each knockout, correction, undo, dispute and change of stage or host is in the story, with who did it and when. Entries stay unless the night is canceled.
- The players, the bounty and the details are fixed during play, and a closed night never changes.
- No night starts with a withdrawn guest, nobody is made a newcomer again, and nobody else renames a player who has a seat.
- No new name shows as nothing. For a new account, that's checked on every call.
- The board has each player's points and place as the rules give them. The standings list everyone who played, once, with the sum of what they banked.
- The calendar, board, story, standings and players' pages tell a newcomer nothing.

The proofs trust Stet's store and its sign-in. They're about calls that return, and one that panics saves nothing. They don't cover what an earlier release did to a night. That a night has the id it's saved under, and that a new id is free, are checked on every call.

**These are only tested:**
- The server accepts each fair request, hands it to the right rule with the right players, and gives each knockout the right turn.
- Reports never go round in a circle.
- The places are right after a late report, and working them out always ends. The order is right after a knockout moves, and the points match any other order of confirming.
- Leagues that earlier releases saved still open, with their points, places and reports.
- A player's seats are all found, the right characters count as invisible, and the right entries stop a night from being canceled.
- Names are unique, a guest who has played keeps their account, and a second invitation never lowers a role.
- Dates are checked, only the right people disable others or see email addresses, and the other routes tell a newcomer nothing.
- Everything else that the server sends or the page shows is right, such as ranks, wins and the story's words.

The tests compare whole seasons with a model that deals chips one at a time. They also cover races, lost replies, crashes and strangers who call the server.

## Reading the code

The server is in src/, and the page is in site/src/. These files have the rules as plain functions, and are the place to start:

| File in src/ | What it has |
|-|-|
| pot.stet | How a bounty is shared |
| game.stet | An evening, from seating to the close. game/ has its points, its corrections and its proofs |
| places.stet | Where each player comes |
| order.stet | Where a knockout moves when the host names a victor who is out |
| night.stet | Reports, rulings and the story's entries |

Points and places are worked out from the list of knockouts each time, so no saved total can drift. src/state.stet has what's saved, and the rules that every save has to pass, with the help of src/night_changes.stet. src/access.stet says who may do what, and src/names.stet has the rules about names. Most other files export what the screens call. AGENTS.md says how to make a change.

The page uses Stet's look, data tables, dialogs, menus, toasts, avatars and icons. It leaves out the combobox, and its MultiSelect for a split pot: a table has few players, and large buttons are quicker than typing when you're holding cards. The poker table and the race are drawn by hand, since there's no part for either.

## Putting it online

Stet's pages are experimental, so try the app on your players' phones before a real night.

For a hosting service, run `stet release --verify --target x86_64-linux-gnu` and then `stet deploy docker`, which adds a Dockerfile and out/backup. Ship everything in out/, and give it these settings:
- HOST=0.0.0.0 serves other machines, and PORT is 8080 by default. HOSTS lists the names that people call it by, separated by commas, such as poker.example.com or nas.lan. The server refuses any other, apart from an address or a local name such as localhost.
- STET_BEHIND_PROXY=https says that a proxy in front of it handles TLS. With no proxy, as on a local network, set it to `none`. Passwords and cookies then travel unencrypted.
- DATA is the folder that it saves in, which has to be on a disk that lasts. After the first start, set DATA_THERE=1, so that it won't start empty if that disk is missing.
- ADMIN_EMAIL and ADMIN_PASSWORD add an admin, and nobody can be let in until there is one. Use an address that's yours, since its mail can reset the password. If no admin can sign in, a new address adds another.
- SMTP is the mail relay's HOST:PORT, and SMTP_LOGIN is user:password@HOST if it needs a login. MAIL_FROM is the sender's address, and SITE_URL is where a mail's links lead.

The DATA folder is the league's only copy. Back it up with `out/backup --from FOLDER --to NEW_FOLDER`, and not with cp. Do that before each upgrade too, since an earlier release may not open what a later one has saved.
