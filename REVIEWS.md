# Reviews

## 2027-01-08, at 8e1706d
Two small bugs, both in how names are shown. I found no lost data, no panic, and no way round a proved rule.

**Tried on the built server:** odd and longest names, made-up places and cursors, two presses of the list racing a dispute, a kill and an outage past a deadline, a relay that defers or refuses one player's mail, staff inviting over an admin's invitation, watching live updates while another member saves a shortlist, and 40 finished tournaments of 128 (the records take 0.01 s). **Tried on the page:** two players reporting at once, bad time limits, a reload in the middle of a form, pressing the list offline and with its replies lost, and pictures on a desktop and a phone. **Not tried:** an earlier release's data, and mail floods, which the owner has settled.

### Bugs
1. **A score reads backwards after a loser's name in Arabic or Hebrew.**
   - Input: Hal renames himself `علي`, and Ann reports her win over him, `3-1`. Olga opens "Confirm reported results", and confirms it. It also happens with the name `דני` and the score `3–1`, which has the dash that the form suggests.
   - Right: the score reads 3-1, after the loser's name. The form asks for the winner's first, and the list has to show each result as it will be confirmed.
   - Seen, in Chromium: from left to right, the list reads "Ann beat", then "(1-3)", and then the name. So does the timeline. What's saved is right, and only a picture shows the fault.
2. **A name that shows nothing is accepted.**
   - Input: Cy renames himself to the one character U+200E. U+00AD, U+3164 and U+0001 work too, for a member or a guest.
   - Right: it's refused, as a blank name is. Members are told apart by name, and NOTES.md says that invisible characters don't count.
   - Seen: his box in the diagram has no name, and the list has "beat Flo (3-1)" and "Reported by". The timeline has "Olga confirmed that beat Flo (3-1)", for good.

### For the owner to decide
- **Should two reports that contradict each other count as a dispute?** They don't, so the list can confirm a result that the players disagree on. Hal opens "Report the result", and Ann then reports her own win, 3-0. Hal saves his own win, is told only that something has changed, and presses again. His report replaces hers, and the match isn't disputed. Olga's list has just "Hal beat Ann", reported by Hal, and her press puts Ann out. Only the timeline shows Ann's report. Had Hal opened the form later, he'd have had to press Dispute first, which keeps the match off the list.

These gaps are already named in README.md or NOTES.md, and each works as they say:
- **A second account, or a friend, can erase a defeat.** Olga lost the final to Ann and couldn't delete the tournament. She handed it to Bo, who deleted it, and Ann's title went with it.
- **Any member can put defeats on others' records, and disabling them doesn't undo it.** One entered four members unasked, the admin among them, and recorded that each lost to a guest. A dispute was refused. The admin disabled her and took the tournament over, but couldn't delete it, since it held a defeat of their own.
- **A look-alike name is accepted.** Cy became "Аnn", with a Cyrillic А, while Ann was a member.
- **The list can confirm the organizer's own defeat, which they then can't clear.** That's the open question in NOTES.md.

## 2027-01-08, at f420ab1
A second look, where the review above didn't look. Two more bugs, both in showing long names. I found no lost data, no panic, and no way round a proved rule. The code is unchanged, so the two bugs above are still open.

**Tried on the built server:** upgrading half-played tournaments from four earlier releases and finishing them, going back two releases and forward again, a journal cut short, two servers on one folder, a repeated request, withdrawing the invitation of a player in the draw, a beaten organizer working back to her defeat, and the clock running out for guests with NUL or line breaks in their names. **Tried in Chromium, with real clicks:** double clicks, ranking offline or on a slow line and then starting, one shortlist on two devices, dialogs left open while their match or ranking changed, Back after signing out, nine tabs through a restart, made-up addresses, 100 entrants, and pictures on a phone and in dark mode. **Not tried:** `stet release` and backups, and any browser but Chromium.

### Bugs
1. **On a phone, one long name hides everyone's figures in the records and the standings.**
   - Input: Olga enters the guest `Alexandra Wojciechowska & Christopher Montgomery`, who is a doubles pair, and starts the tournament. That's 48 of the 100 characters that a name may have. Ann opens Records, or that tournament's Standings, on a screen 390 pixels wide. A member who renames themselves does the same to the records.
   - Right: she can read each player's titles, wins and rank, if need be by scrolling sideways, as she can with a name of 35 characters.
   - Seen: both tables show only the names. The Player column takes 371 of the table's 378 pixels, and stays in place as the rest scrolls behind it, so no figure can be scrolled into view in any row. On a desktop, the records can be read even with a name of 100 characters.
2. **A name in capitals runs out of its box in the diagram, and the champion's is cut off.** This one is only a matter of looks.
   - Input: the guest `MOHAMMED ABDELRAHMAN` beats Ann in a tournament of two. She opens the diagram on the same phone.
   - Right: the name stays in its box, and ends in "…" if it's too long, as other long names do.
   - Seen: the final's name runs into the champion's column. The champion's name sticks out of both sides of its box, and the diagram's edge cuts it off at "ABDELRAHM". On a desktop it sticks out of the champion's box too.

### For the owner to decide
- **Should the timeline keep the name that someone had when they acted?** An entry begins with their name as it is now, while the rest of it keeps the old names, and nothing records a renaming. Hal reported his win over Ann, and she disputed it. She then became "Ann B", and he took "Ann". The timeline now reads "Ann reported that Hal beat Ann (3-0)", as if she had conceded. NOTES.md says that it has who made each change, and that nobody can rewrite it.
- **Should staff be warned before they delete the invitation of someone who's in a draw?** An organizer can enter an invited member before they've accepted. Staff deleted Ivy's invitation, and invited her again at the same address. Her place and her title now belong to "Former member", and at that place's turn she's told "It isn't your turn to choose". Jo, whose invitation went too, has the same name in the same draw. Inviting again without deleting is the way to send a new link, but the People screen doesn't say so.

These gaps are already named in README.md or NOTES.md, and each works as they say:
- **The organizer can read down a shortlist by choosing and taking back.** Olga chose Flo for Ann, and Bo's shortlist gave Gil. She took both back and chose Gil for Ann, and it gave Ed. She took those back too, and then knew his first two names, with no choice standing. The timeline shows each step.
- **"Reopen the entries" removes every shortlist in one click,** with no question first. The organizer can't know that there are any.
- **A mail flood is quick.** Changing the time limit 1,000 times sent 221 mails in about 6 seconds. The owner has settled this one.
