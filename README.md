# Choose Your Opponent

A web app for a club's knockout tournaments. In each round the top half take turns choosing an opponent from the bottom half, and an underdog who wins takes over the chooser's rank. A diagram grows as it's played, showing who chose whom and who came to regret it.

    stet run --watch    # serves it at http://127.0.0.1:8081, and needs Node 22.15 or later
    stet test           # runs the tests, and with --scripts also tries the built server
    stet prove          # proves the claims

It needs no settings. Create an account, with the code that the server prints in place of mailing it. Any member can then create a tournament, and is its organizer. To try it alone, enter a few guests, for whom the organizer acts.

Players report and confirm their own results, and the organizer settles disputes and undoes mistakes. When losers go home without confirming, the organizer can confirm the round's reported results in one go. An admin referees the organizer's own matches. Each tournament has standings and a timeline, and the club has records over all of them. Open screens update by themselves.

Two things keep the choosing moving. A member can save a secret shortlist, which chooses as their turn begins. And under Manage, the organizer can set a time limit for each turn. Players are then mailed, and one whose time runs out is given the lowest-ranked opponent who's left. NOTES.md has the rules, and how we read the spec.

## What's proved
Of every saved tournament:
- No account or guest is entered twice, and each round's players all hold different ranks.
- The first round has just enough byes to fill it to a power of two, and no later round has any.
- Byes go to the highest ranks. Of those who are left, the top half choose in order from the bottom half, and only the last of them is paired without a choice. Nobody is chosen twice in a round.
- A round only begins once every match of the one before has been made and confirmed.
- Each winner goes on with the better of the two ranks, and each loser is out. Nobody goes out without playing.
- There's a champion just when the final is confirmed, and it's the final's winner. They entered, and lost no match.

Of every change that the server saves, each of these is proved, and is checked again as it's saved.

**Choosing**
- Only the player whose turn it is, or the organizer, makes a choice by hand.
- An automatic choice is made only at that player's turn, and has no remark. A shortlist gives its first available name, as the player's own choice. The clock gives the lowest-ranked opponent who's available, in the organizer's name, and never before the deadline.
- A turn gets the whole time limit, counted from when it began or the limit last changed. Nothing else moves its deadline.
- When a choice is taken back, that turn has no deadline, and only a choice by hand ends it.
- Only its owner saves, edits or removes a shortlist. It also goes when its round is undone or its tournament deleted.

**Results**
- Only a match's players, the organizer, or an admin who referees it change its result. An admin referees only a match that the organizer plays in and they don't.
- Nobody confirms their own report of their own match, except an organizer who played a guest.
- While a member's report is undisputed, their opponent can't replace it or clear it, whatever their role.
- A disputed match stays so until its result is confirmed or cleared, or its tournament is deleted.
- A new report, or a choice by hand, names whoever made it. Nobody adds a remark for another member, or alters a report and leaves someone else's name on it.
- A change touches at most one choice or one result, so a correction loses no other. There are two exceptions: the organizer can delete the tournament, and can confirm several undisputed reports just as they were made.
- Play never stalls: until the final is confirmed, there's a choice to make or a result to settle. That someone is allowed to make or settle it is only tested.

**Undoing**
- Only the organizer, or an admin who referees the match, clears a result. Only the organizer takes back a choice or reopens the entries, and reopening loses no choice or result.
- Not even the organizer alters a choice or a confirmed result without undoing it first.
- In their own match, nobody clears anything but a confirmed win, or their own report against a guest.
- Nobody deletes a tournament that holds a confirmed defeat of theirs, unless they themselves reported it against a guest. Nor can they while their own match against a member is reported or disputed.

**Running the club**
- Only the organizer ranks the entrants, enters or removes other people, changes the time limit, and starts, edits or deletes a tournament. Only they or an admin hand it over.
- A tournament begins with no entrants, and they don't change while it's being played.
- Creating or changing a tournament always adds to its timeline, with the time and who did it. No entry is added unless that tournament changes. An automatic choice's entry is in the same name as the choice. No entry is edited or removed until the tournament is deleted, and then they all go.
- Each new entry is saved with the name that its maker has then, so no renaming changes it. That the page shows that name, and today's in brackets, is only tested.
- Only an admin closes or opens joining. While it's closed, only staff or a new ADMIN_EMAIL add a member. That's proved of the list of members' names, and that every new account goes on that list is only tested.
- Nobody is taken off the list of members' names while they're entered in a tournament or organize one. That deleting an invitation is then refused whole, and that its owner can still accept, is only tested.
- Only staff set someone else's name, and nobody is given a name that another member has.
- In a day, a member creates at most 50 tournaments and adds at most 5,000 timeline entries. Automatic choices don't count, and nor does anything in a tournament that has been deleted.

Of "Confirm reported results":
- It changes a result only by confirming an undisputed report, just as it was made. So it never confirms a disputed result, or gives one to a match that has none.
- Each report that it confirms is on the list that the page sent, with the same match, players, winner, score and reporter. That the page shows that same list is only tested, and so is that every unchanged result on it gets confirmed.

Of the steps that the server's changes are built from:
- A player who is moved in the ranking lands just above the neighbor who was named, or else last, and everyone else keeps their order. The move is refused only if one of the two isn't entered.
- A choice pairs the player whose turn it is with the opponent who was named.
- Taking a choice back gives that player their turn again.
- Clearing a result is refused if there's none to clear.
- A shortlist is secret, but only part of that is proved. Outside the file that stores them, just two functions read one: the first for its owner, and the second to make an automatic choice. That no reply gives one away is only tested.

### Where the proofs stop
- They trust Stet's store, and its word for who is calling, their role and the time. It isn't proved that only an admin gives roles.
- The rules about changes say what may be saved. They don't say that a call is accepted, or that it changes the match or the player that it named. Nor do they say that an automatic choice is ever made, that a shortlist goes before the clock, or that a late choice by hand is refused.
- "Disputed" means that someone has pressed Dispute. A player can still replace their own undisputed report, even with one that names the other winner.
- They know accounts, and not people. Someone with two accounts can confirm their own result. They can also erase their defeat, by handing the tournament to the second account or to a friend.
- They don't reach back to what an earlier release saved. So an older timeline may lack its entries, rankings and edits, and older members may share a name. A place whose invitation was deleted then stays with "Former member". A turn that an earlier release gave back isn't marked, so setting a limit starts its clock.
- They end at the saved tournament, and don't cover how it's shown, such as the champion's name on the page.

## What's only tested
- That fair calls succeed and save what was asked for. Members, staff and admins try random choices, reports, corrections and handovers in tournaments of 2 to 7, and the server has to accept and refuse just what a plain model does. Every size from 2 to 128 is also played out without the server.
- Which results the organizer's list has, that a match which changes and changes back is left, the counts that the page gives, and that each result gets its own timeline entry. Lists are left open and confirmed at random against the same model, in tournaments of 4 to 13, and one of 64 is confirmed on a phone and on the built server.
- That shortlists and the clock choose when they should, also after a crash or an outage, and which shortlists are refused. They're played at random against the same model, in tournaments of 8 to 16.
- That the organizer, an admin and other players are sent just the same with a shortlist as without it, until it chooses.
- Who is mailed and when, and that mail which can't be sent holds nothing up. After a crash, a mail may arrive twice.
- That an automatic choice needs and uses nobody's allowance.
- Which spellings count as one name, and that a guest never gets to share one with another entrant.
- That invitations, password resets and ADMIN_EMAIL work while joining is closed, and that it stays closed over a restart.
- That a member can use the whole of their day's allowance.
- That each timeline entry's words say what happened.
- That a visitor sees nothing, and that no reply to a member, even a refusal, gives away someone else's email address.
- The words of each refusal.
- Screens that are out of date, people acting at once, lost replies, crashes and restarts.
- All that the page shows, including the standings, the records, and the diagram on a desktop and on a phone. On a phone, every cell of both tables can be read beside the longest and widest names.
- That no name reorders what's around it. The screens, dialogs and refusals are read with names in Hebrew, and Chromium is asked where it draws each letter of the organizer's list and the timeline.
- That each rule about changes refuses a bad one, which src/state.tests makes on purpose.

## The code
Start with ranking.stet, round.stet and bracket.stet in src/, which are the tournament itself. access.stet says who may do what, and state.stet and rules/ hold every change to that. turns.stet makes the automatic choices, and turn_mail.stet sends a tournament's mail. showing.stet makes what the page is given. The page is in site/, and share/ has what both sides use, such as the diagram's layout, and direction.stet, which keeps a name from reordering a sentence. After changing a saved type, run `stet accept`.

The page uses Stet's look, sortable, zoomable, data_table, dialog, tabs, menus, toasts, tooltips and combobox. On a phone the diagram scrolls sideways without zoomable, since fitting it to the screen would leave the names too small to read. A shortlist is picked with buttons and not combobox's MultiSelect, since on a phone its keyboard would cover the names. The results to confirm are a plain list and not a data_table, since they're sentences to be read in match order, with nothing to sort or page.

## Accounts
Anyone can join and then see every tournament, until an admin closes joining on the People screen. Either way, staff can invite members and disable them. Admins give roles, can demote or disable each other, and can hand any tournament to anyone, including themselves.

Members are told apart by name, which has a limit. Look-alike letters, such as a Cyrillic and a Latin A, count as different, so an impostor can take a name that looks just like a member's. They can also take a name before its owner joins.

Timeline entries that an earlier release saved have two limits. Each begins with the name that its maker has now, and not the one that they had then. And a name in Arabic or Hebrew may still reorder its words or its score.

## Putting it online
Stet's pages are experimental, and `stet doc KNOWN.pages` lists their known bugs.

**Close joining once the club is in,** as an admin on the People screen, and invite whoever comes later. While it's open, a stranger can join, enter your members unasked and record defeats that they can't dispute, or make enough accounts to fill the server. Closing it removes nobody, so look through the list and disable anyone whom you don't know.

**A member can flood others with mail,** by entering them in a tournament and changing its time limit again and again. There's no cap on a tournament's mail, and no opting out. The remedy is to disable that member and close joining, so that they can't come back with a new account.

For a hosting service, run `stet release --verify --target x86_64-linux-gnu` and then `stet deploy docker`, which adds a Dockerfile and out/backup. Ship everything in out/, and give it these settings. `stet doc DEPLOY BACKUPS` has the rest.
- HOST=0.0.0.0 serves other machines, and PORT is 8080 by default. HOSTS lists the names that people call it by, separated by commas, such as notes.example.com or a router's nas.lan or nas.fritz.box. The server refuses any other, apart from an address or a local name such as localhost.
- STET_BEHIND_PROXY=https says that a proxy in front of it handles TLS. With no proxy, as on a local network, set it to `none`. Passwords and cookies then travel unencrypted.
- DATA is the folder that it saves in, which has to be on a disk that lasts. After the first start, set DATA_THERE=1, so that it won't start empty if that disk is missing. Back it up with `out/backup --from FOLDER --to NEW_FOLDER`, and never with cp. An earlier release refuses to start on this one's data. Its log says how to go back anyway. Going back to one from before the timeline kept names loses the name that each entry was made under. One from before shortlists also loses the time limits, the shortlists and the record of which choices were automatic. One from before joining could be closed also lets anyone join again.
- ADMIN_EMAIL and ADMIN_PASSWORD add an admin. Use an address that's yours, since its mail can reset the password. If no admin can sign in, a new address adds another.
- SMTP is the mail relay's HOST:PORT, and SMTP_LOGIN is user:password@HOST if it needs a login. MAIL_FROM is the sender's address, and SITE_URL is where a mail's links lead.
