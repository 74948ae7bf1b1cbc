# Choose Your Opponent

This is a web app for a club's knockout tournaments, in which nobody is drawn by lot. The organizer ranks the entrants, and any byes go to the highest ranks. In each round the top half take turns choosing an opponent from the bottom half, and an underdog who wins takes over the chooser's rank. A diagram grows as it's played, showing who chose whom and who came to regret it.

## Your first tournament
You can play one alone, since the organizer acts for guests, who are entrants with no account. You need Stet, and Node 22.15 or later. Start the server in this folder:

    stet run --watch

1. When it has printed `Open http://127.0.0.1:8081`, go to that address and press **Create an account**. Enter `olga@example.com`, the name `Olga` and a password, and press **Join**. The server prints the mail with your code in place of sending it. Enter that code, and press **Join** again.
2. Press **New tournament**, name it `Spring Cup`, and press **Create**. You're now its organizer.
3. Under "Guest's name", add `Ann`, `Bo`, `Cy` and `Di`, pressing **Add guest** after each. They're ranked 1 to 4 in that order.
4. Press **Start the tournament**, and then **Start**. The page says "Ann is choosing".
5. Ann likes her chances against the lowest rank, so press **Di**, and then **Lock it in**. That leaves Bo with Cy.
6. Open **Matches**. On the card for Ann and Di, press **Record the result**, pick **Di won**, and press **Save the result**. That's an upset, and the card says "Di won and took rank #1."
7. Record that Bo beat Cy in the same way. The final then opens by itself, between Di and Bo.
8. Record that Di won the final. The page names Di as champion, with "Entered as #4, and beat Ann, then Bo." Open **Diagram** to see that Ann regrets choosing her.

Stop the server with Ctrl-C. It keeps what you did in the folder data/.

## Running one for a club
Anyone can create an account, until an admin closes joining. Any member can then create a tournament and see everyone else's. Members enter themselves, and the organizer drags them into order. Each player then chooses on their own screen, which updates by itself. After a match, one player reports the result, and the other confirms or disputes it. The next round opens when the last result is confirmed.

The organizer settles disputes and undoes mistakes, and an admin referees the organizer's own matches. When losers go home without confirming, the organizer can press **Confirm reported results** to confirm them in one go. Each tournament has standings and a timeline of who did what, and the club has records over all of them.

Two things keep the choosing moving. A member can save a secret shortlist, which chooses as their turn begins. And under **Manage**, the organizer can set a time limit for each turn. Players are then mailed, and one whose time runs out is given the lowest-ranked opponent who's left.

On the People screen, staff invite members and disable them. Admins also close or open joining, give roles, and can demote or disable each other. They can hand any tournament to anyone, including themselves. NOTES.md has the rules in full.

## What's proved
`stet prove` shows that these hold of every tournament and every change that the server saves.

- **The draw is fair.** Nobody is entered twice, and each round's players hold different ranks. Byes go to the highest ranks, in the first round only. The rest of the top half choose in order from the bottom half, and nobody is chosen twice.
- **The right players go on.** A round only begins once every result of the one before is confirmed. Each winner keeps the better rank, each loser is out, and the champion won the final and lost no match. Until then, there's always a choice to make or a result to settle.
- **Choices are made in turn.** Only the player whose turn it is, or the organizer, chooses by hand. A shortlist is edited only by its owner, and gives its first available name. The clock gives the lowest-ranked opponent who's left, and only after the whole time limit. Neither ends a turn that was given back.
- **Nobody settles their own match alone.** Only its players, the organizer or an admin who referees it change a result. A player can't confirm their own report, replace their opponent's undisputed one, or erase a confirmed defeat of their own. The exception is that an organizer who plays a guest may confirm and undo their own report. A dispute lasts until the result is confirmed or cleared.
- **A correction loses nothing else.** Short of deleting the tournament, a change touches at most one choice or one result. The exception is "Confirm reported results", which confirms only undisputed reports that are on the list that the page sent, just as they were made.
- **The organizer runs the tournament.** Only they rank the entrants, enter or remove other people, set the time limit, take back a choice, and start, edit or delete it. Only they or an admin hand it over.
- **The timeline is complete.** Each change to a tournament adds an entry with the time, who made it and their name then. No entry is added without a change, or is edited or removed until the tournament is deleted.
- **The list of members' names is guarded.** Only an admin closes or opens joining, and while it's closed, only staff or a new ADMIN_EMAIL add to the list. Only staff set someone else's name, nobody is given another member's, and no entrant or organizer is taken off. No member goes over the day's allowance, which is under Limits.

The proofs trust Stet's store, and its word for who is calling, their role and the time. They say what may be saved, and not that a call is accepted, that it changes the match that it named, or how the page shows it. They don't reach back to what an earlier release saved.

## What's only tested
`stet test` runs the tests, and with `--scripts` it also plays the largest tournament on the built server.

- Fair calls succeed and save what was asked for. People try random choices, reports, corrections and handovers, and the server has to accept and refuse just what a plain model does.
- Shortlists and the clock choose when they should, also after a crash, and a late choice by hand is refused.
- Secrets are kept. A visitor sees nothing, and no reply gives away a shortlist, or gives a member someone else's email address. All that's proved is that, outside the file that stores them, just two functions read a shortlist: one for its owner, and one to make their choice.
- Only an admin gives roles, every new account goes on the list of names, and invitations and password resets work while joining is closed. Which spellings count as one name is only tested too.
- The right people are mailed, and the page, the timeline and each refusal say the right words. That includes the standings, the records, the diagram on a phone, and names in Arabic or Hebrew.
- Nothing goes wrong when people act at once, a screen is out of date, a reply is lost or the server restarts.

## Limits
- In a day, a member can create 50 tournaments and make 5,000 changes to tournaments. Automatic choices don't count, and nor does anything in a tournament that has been deleted.
- The rules know accounts, and not people. Someone with two accounts can confirm their own result. They can also erase their defeat, by handing the tournament to the second account or to a friend.
- A match is only disputed once someone presses Dispute. Until then a player can replace their own report, even with one that names the other winner.
- Members are told apart by name. Look-alike letters, such as a Cyrillic and a Latin A, count as different, so an impostor can take a name that looks just like a member's. They can also take a name before its owner joins.
- A name or a title that shows nothing, such as U+200E alone, is accepted.
- A long name in capitals can run out of its box in the diagram.
- In mail, a name or a title in Arabic or Hebrew may reorder the words around it.
- After a crash, a mail may arrive twice.

What an earlier release saved has a few more limits. Its members may share a name, and a place whose invitation was deleted stays with "Former member". Its timelines may lack the entries, rankings and edits. Each of their lines begins with the name that its maker has now, and a name in Arabic or Hebrew may reorder its words or its score. A turn that it gave back isn't marked, so setting a time limit starts that turn's clock.

## Putting it online
Stet's pages are experimental, and `stet doc KNOWN.pages` lists their known bugs.

**Close joining once the club is in,** as an admin on the People screen, and invite whoever comes later. While it's open, a stranger can join, enter your members unasked and record defeats that they can't dispute, or make enough accounts to fill the server. Closing it removes nobody, so look through the list and disable anyone whom you don't know.

**A member can flood others with mail,** by entering them in a tournament and changing its time limit again and again. There's no cap on a tournament's mail, and no opting out. The remedy is to disable that member and close joining, so that they can't come back with a new account.

For a hosting service, run `stet release --verify --target x86_64-linux-gnu` and then `stet deploy docker`, which adds a Dockerfile and out/backup. Ship everything in out/, and give it these settings. `stet doc DEPLOY BACKUPS` has the rest.
- HOST=0.0.0.0 serves other machines, and PORT is 8080 by default. HOSTS lists the names that people call it by, separated by commas, such as notes.example.com or a router's nas.lan or nas.fritz.box. The server refuses any other, apart from an address or a local name such as localhost.
- STET_BEHIND_PROXY=https says that a proxy in front of it handles TLS. With no proxy, as on a local network, set it to `none`. Passwords and cookies then travel unencrypted.
- DATA is the folder that it saves in, which has to be on a disk that lasts. After the first start, set DATA_THERE=1, so that it won't start empty if that disk is missing. Back it up with `out/backup --from FOLDER --to NEW_FOLDER`, and never with cp. An earlier release refuses to start on this one's data. Its log says how to go back anyway. Going back to one from before the timeline kept names loses the name that each entry was made under. One from before shortlists also loses the time limits, the shortlists and the record of which choices were automatic. One from before joining could be closed also lets anyone join again.
- ADMIN_EMAIL and ADMIN_PASSWORD add an admin. Use an address that's yours, since its mail can reset the password. If no admin can sign in, a new address adds another.
- SMTP is the mail relay's HOST:PORT, and SMTP_LOGIN is user:password@HOST if it needs a login. MAIL_FROM is the sender's address, and SITE_URL is where a mail's links lead.

## The code
Start with ranking.stet, round.stet and bracket.stet in src/, which are the tournament itself. access.stet says who may do what. state.stet holds every change to the rules in src/rules/, which has a file for each subject. turns.stet saves a changed bracket and makes the automatic choices, turn_mail.stet sends a tournament's mail, and showing.stet makes what the page is given. The page is in site/, and share/ has what both sides use. After changing a saved type, run `stet accept`.

The page uses Stet's look, sortable, zoomable, data_table, dialog, tabs, menus, toasts, tooltips and combobox. On a phone the diagram scrolls sideways without zoomable, since fitting it to the screen would leave the names too small to read. A shortlist is picked with buttons and not combobox's MultiSelect, since on a phone its keyboard would cover the names. The results to confirm are a plain list and not a data_table, since they're sentences to be read in match order, with nothing to sort or page.
