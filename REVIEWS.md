# Reviews

## 2027-01-08, at 8e1706d
Two small bugs, both in how names are shown. I found no lost data, no panic, and no way round a proved rule.

**Tried on the built server:** odd and longest names, made-up places and cursors, two presses of the list racing a dispute, a kill and an outage past a deadline, a relay that defers or refuses one player's mail, staff inviting over an admin's invitation, watching live updates while another member saves a shortlist, and 40 finished tournaments of 128 (the records take 0.01 s). **Tried on the page:** two players reporting at once, bad time limits, a reload in the middle of a form, pressing the list offline and with its replies lost, and pictures on a desktop and a phone. **Not tried:** an earlier release's data, and mail floods, which the owner has settled.

### Bugs
1. **A score reads backwards after a loser's name in Arabic or Hebrew.**
   - Input: Hal renames himself `علي`, and Ann reports her win over him, `3-1`. Olga opens "Confirm reported results", and confirms it. It also happens with the name `דני` and the score `3–1`, which has the dash that the form suggests.
   - Right: the score reads 3-1, after the loser's name. The form asks for the winner's first, and the list has to show each result as it will be confirmed.
   - Seen, in Chromium: from left to right, the list reads "Ann beat", then "(1-3)", and then the name. So does the timeline. What's saved is right, and only a picture shows the fault.
2. **A name that shows nothing is accepted.**
   - Input: Cy renames himself to the one character U+200E. U+00AD, U+3164 and U+0001 work too, for a member or a guest.
   - Right: it's refused, as a blank name is. Members are told apart by name, and NOTES.md says that invisible characters don't count.
   - Seen: his box in the diagram has no name, and the list has "beat Flo (3-1)" and "Reported by". The timeline has "Olga confirmed that beat Flo (3-1)", for good.

### For the owner to decide
- **Should two reports that contradict each other count as a dispute?** They don't, so the list can confirm a result that the players disagree on. Hal opens "Report the result", and Ann then reports her own win, 3-0. Hal saves his own win, is told only that something has changed, and presses again. His report replaces hers, and the match isn't disputed. Olga's list has just "Hal beat Ann", reported by Hal, and her press puts Ann out. Only the timeline shows Ann's report. Had Hal opened the form later, he'd have had to press Dispute first, which keeps the match off the list.

These gaps are already named in README.md or NOTES.md, and each works as they say:
- **A second account, or a friend, can erase a defeat.** Olga lost the final to Ann and couldn't delete the tournament. She handed it to Bo, who deleted it, and Ann's title went with it.
- **Any member can put defeats on others' records, and disabling them doesn't undo it.** One entered four members unasked, the admin among them, and recorded that each lost to a guest. A dispute was refused. The admin disabled her and took the tournament over, but couldn't delete it, since it held a defeat of their own.
- **A look-alike name is accepted.** Cy became "Аnn", with a Cyrillic А, while Ann was a member.
- **The list can confirm the organizer's own defeat, which they then can't clear.** That's the open question in NOTES.md.
