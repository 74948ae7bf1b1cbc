# Choose Your Opponent

A web app for a club's knockout tournaments. In each round the top half take turns choosing an opponent from the bottom half, and an underdog who wins takes over the chooser's rank. A diagram grows as it's played, showing who chose whom and who came to regret it.

    stet run --watch    # serves it at http://127.0.0.1:8081, and needs Node 22.15 or later
    stet test           # runs the tests, and with --scripts also tries the built server
    stet prove          # proves the claims

It needs no settings. Create an account, with the code that the server prints in place of mailing it. Any member can then create a tournament, and is its organizer. To try it alone, enter a few guests, for whom the organizer acts.

Players report and confirm their own results, and the organizer settles disputes and undoes mistakes. Each tournament has standings and a timeline, and the club has records over all of them. Open screens update by themselves, but nobody is mailed when it's their turn. NOTES.md has the rules, and how we read the spec.

## What's proved
Of every saved tournament:
- Nobody enters twice, and each round's players all hold different ranks.
- Byes go to the highest ranks. The rest of the top half are paired in order with players from the bottom half, and nobody is chosen twice in a round.
- A round only begins once every match of the one before has been made and confirmed.
- Each winner goes on with the better of the two ranks, and each loser is out. Nobody goes out without playing.

Of every mutation, and checked again as each is saved:
- Only the player whose turn it is, or the organizer, makes a choice.
- Only a match's players or the organizer change its result. Only the organizer clears one, or takes back a choice.
- In a match between two members, neither confirms their own report, even if they're the organizer.
- Only the organizer ranks the entrants, enters or removes other people, and starts, edits or deletes a tournament. Only they or an admin hand it over.

It's also proved that taking back a choice or clearing a result loses no other match's choice or result. The proofs trust Stet's store.

## What's only tested
- That fair calls succeed and save what was asked for, that there's the right number of byes, and who is named champion. Every size from 2 to 128 is played out against a plain model.
- Who may see what, the words of each refusal, and that the organizer can't add a remark in a member's name.
- Screens that are out of date, people acting at once, lost replies, crashes and restarts.
- All that the page shows, including the diagram, the standings and the records.
- That the timeline has every step. That it isn't forged or rewritten is checked on every change.

## The code
Start with ranking.stet, round.stet and bracket.stet in src/, which are the tournament itself. access.stet says who may do what, and state.stet and rules.stet hold every change to that. showing.stet makes what the page is given. The page is in site/, and share/ has what both sides use, such as the diagram's layout. After changing a saved type, run `stet accept`.

The page uses Stet's look, sortable, zoomable, data_table, dialog, tabs, menus, toasts, tooltips and combobox. On a phone the diagram scrolls sideways without zoomable, since fitting it to the screen would leave the names too small to read.

## Accounts
Anyone can join and then see every tournament, unless share/joining.stet says that they have to be invited. Staff can invite members and disable them. Admins give roles, can demote or disable each other, and can hand any tournament to anyone, including themselves.

## Putting it online
Stet's pages are experimental, and `stet doc KNOWN.pages` lists their known bugs.

For a hosting service, run `stet release --verify --target x86_64-linux-gnu` and then `stet deploy docker`, which adds a Dockerfile and out/backup. Ship everything in out/, and give it these settings. `stet doc DEPLOY BACKUPS` has the rest.
- HOST=0.0.0.0 serves other machines, and PORT is 8080 by default. HOSTS lists the names that people call it by, separated by commas, such as notes.example.com or a router's nas.lan or nas.fritz.box. The server refuses any other, apart from an address or a local name such as localhost.
- STET_BEHIND_PROXY=https says that a proxy in front of it handles TLS. With no proxy, as on a local network, set it to `none`. Passwords and cookies then travel unencrypted.
- DATA is the folder that it saves in, which has to be on a disk that lasts. After the first start, set DATA_THERE=1, so that it won't start empty if that disk is missing. Back it up with `out/backup --from FOLDER --to NEW_FOLDER`, and never with cp.
- ADMIN_EMAIL and ADMIN_PASSWORD add an admin. Use an address that's yours, since its mail can reset the password. If no admin can sign in, a new address adds another.
- SMTP is the mail relay's HOST:PORT, and SMTP_LOGIN is user:password@HOST if it needs a login. MAIL_FROM is the sender's address, and SITE_URL is where a mail's links lead.
