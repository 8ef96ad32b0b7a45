# Poker Night Bounties

A home poker league, played for points. Knock someone out and you bank half their bounty, while the rest goes on your own head. Players report and confirm knockouts on their phones, and a live table shows who is worth chasing. The host settles disputes and closes the night, and the standings keep the score for the season. NOTES.md has the rules.

## Starting it

    ADMIN_EMAIL=you@example.com ADMIN_PASSWORD=… stet run --watch    # http://127.0.0.1:8081
    stet prove && stet test --scripts                                # needs Node 22.15 or later

Sign in as that admin, set your name under your initials, and plan a night. Invite your friends on the People screen, or have them join and let them in there. `stet run` prints the mail that it would send. The server also starts with no settings, but nobody can be let in until it has an admin. Admins give roles, and can demote or disable each other.

## What's proved, and what isn't

**Proved,** for every game (src/pot.stet and src/game.stet):
- Everyone starts with the same bounty. Bounties and banked points add up to that times the number of players, and none is negative.
- A knockout banks half of the bounty, rounded down, and puts the rest on the victor's head. Nobody else's points move, and none is left on someone who is out.
- Nobody is knocked out twice, by themselves, by someone who is already out, or by someone with no seat.
- At the close, whoever still has a bounty banks exactly that.

It's also proved that a query or a mutation can only open a saved night as someone who has been let in.

**Checked at every save,** by `State.rules`, and not proved:
- Nobody reports in another's name, and a knockout only counts once its victor confirms it or the host rules on it.
- Only its host runs a night. Only an admin takes one over, or ends a season.
- The players and the bounty are fixed during play, a night's story only grows, and a closed night never changes.

**Only tested:** that the right players get from each button to the pot, looking up one player's points there, the order in which reports are settled, undoing, season totals, unique names, who sees email addresses, and everything that the page shows. The tests compare whole evenings with a model that deals chips one at a time. They also cover old screens, races, lost replies, crashes and strangers who call the server.

## Reading the code

Start with src/pot.stet, src/game.stet and src/night.stet, which are the rules as plain functions. Points are worked out from the list of knockouts each time, so no saved total can drift. src/state.stet has what's saved, and src/access.stet says who may do what. Most other files in src/ export what the screens in site/src/ call. After a change to a saved type, run `stet accept`.

The page uses Stet's look, data tables, dialogs, menus, toasts, avatars and icons. It leaves out the combobox: a table has few players, and large buttons are quicker than typing when you're holding cards. The poker table and the race are drawn by hand, since there's no part for either.

## Putting it online
Stet's pages are experimental, and `stet doc KNOWN.pages` lists their known bugs.

For a hosting service, run `stet release --verify --target x86_64-linux-gnu` and then `stet deploy docker`, which adds a Dockerfile and out/backup. Ship everything in out/, and give it these settings. `stet doc DEPLOY BACKUPS` has the rest.
- HOST=0.0.0.0 serves other machines, and PORT is 8080 by default. HOSTS lists the names that people call it by, separated by commas, such as notes.example.com or a router's nas.lan or nas.fritz.box. The server refuses any other, apart from an address or a local name such as localhost.
- STET_BEHIND_PROXY=https says that a proxy in front of it handles TLS. With no proxy, as on a local network, set it to `none`. Passwords and cookies then travel unencrypted.
- DATA is the folder that it saves in, which has to be on a disk that lasts. After the first start, set DATA_THERE=1, so that it won't start empty if that disk is missing. Back it up with `out/backup --from FOLDER --to NEW_FOLDER`, and never with cp.
- ADMIN_EMAIL and ADMIN_PASSWORD add an admin. Use an address that's yours, since its mail can reset the password. If no admin can sign in, a new address adds another.
- SMTP is the mail relay's HOST:PORT, and SMTP_LOGIN is user:password@HOST if it needs a login. MAIL_FROM is the sender's address, and SITE_URL is where a mail's links lead.
