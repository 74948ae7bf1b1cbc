# Notes

## Open questions about the spec
None.

## Rules that always hold
### Who may see and do what
- A visitor sees nothing but the sign-in screens. A member sees every tournament. Only staff see email addresses.
- Nobody but its owner can see or edit a shortlist, or tell that it exists before it chooses. That goes for the organizer and admins too.
- Only an admin closes or opens joining. While it's closed, no visitor gets an account without an invitation, even with a code that was mailed earlier.
- Nobody loses their place in a tournament, or their record, because an invitation was deleted. So it can't be deleted while its owner is entered in a tournament or organizes one, at any stage, even if they're disabled.
- Only the organizer ranks the entrants, enters or removes other people, sets the time limit, and starts, edits or deletes the tournament. A member can enter or withdraw themselves.
- Only the player whose turn it is, or the organizer, can choose. A shortlist's choice is the player's own, and the time limit is the organizer's standing instruction.
- An automatic choice is made only at that player's turn. It's the first available name on their own shortlist or, once their whole time is up, the lowest-ranked opponent who's available. It has no remark.
- Only a match's two players, the organizer, or an admin who referees it can change its result.
- An admin who isn't one of its two players referees any match that the organizer plays in. They record, confirm or clear its result, as the organizer does for other matches. That gives them no say in choices or other matches, and gives other staff nothing.
- Nobody confirms their own report of their own match, except an organizer who played a guest.
- Only the organizer confirms several results at once, and not even an admin.
- Only the organizer can take back a choice or reopen the entries. Only they, or an admin who referees the match, can clear a result.
- Nobody, whatever their role, clears their own confirmed defeat or deletes a tournament that holds it, unless they themselves reported it against a guest.
- An organizer can't delete a tournament while their own match against a member is reported or disputed.
- In their own match, the organizer can clear only a confirmed win of theirs, or a result that they themselves reported against a guest.
- A choice or a report names whoever made it, and nobody can add a remark for another member.
- Only the organizer or an admin can hand a tournament over.
- The timeline has every change to a tournament, including its entries, ranking, details and time limit, with who made it and when. Saving a shortlist isn't one. It gains no entry without a change. Nobody can rewrite it. It goes when its tournament is deleted.
- Renaming never changes the name that a timeline entry was made under, also for an automatic choice. If the person's name is now different, that follows in brackets. README.md has the limit for older entries.

### The tournament
- Nobody enters twice. While it's being played, nobody enters, leaves or is ranked by hand.
- Byes go to the highest ranks, and fill the first round to a power of two, so no later round has any. With 6 entrants, ranks 1 and 2 have byes, and 3 and 4 choose from 5 and 6.
- The rest of the top half choose in order of rank, and only from the bottom half.
- Nobody is chosen twice in a round.
- Each turn gets the whole time limit. Only a new limit restarts a turn's clock, and a restart of the server doesn't. If the server was down at a deadline, only that one turn runs out.
- A turn that was given back never ends by itself. It has no clock, and ignores the shortlist. The turns after it are as usual.
- A shortlist is for one round, and goes if that round is undone. It never blocks a correction.
- The last two in a round are paired without a choice, as are the finalists. If the favorite loses that match, it's an upset but not a regret.
- Each winner keeps the better of the two ranks, and each loser is out.
- Surviving players always hold different ranks.
- The next round's choosing can't begin until every result is confirmed.
- "Confirm reported results" confirms only results that the organizer was shown, exactly as shown. Each keeps its reporter and score.
- It never confirms a disputed result, and never gives a result to a match that has none.
- A player's report is never replaced by their opponent's unless the match is disputed. Until then the opponent's own is refused, even if it says the same, and they're told what was reported. A player can replace their own report, and a referee can record the result.
- A dispute lasts until the result is confirmed or cleared. Either player can still report again, and the other can confirm the latest report.
- Play never stalls. Until there's a champion, there's a choice to make or a result to settle.
- Correcting one match never loses a choice or a result in another. To go further back, the organizer undoes the later steps first.
- A match that has no result can't be cleared.
- A choice or a confirmed result has to be undone before it's replaced, even by the organizer.
- The entries can only be reopened while there's no choice or result to lose.

## Other rules that a user would notice
- Joining starts open, also on existing data, and stays as an admin left it over a restart. Other staff can see which it is. A code that was mailed before it closed works again if it's opened within the code's hour.
- The refusal to delete an invitation names the newest tournament that's in the way. It says that inviting them again sends a new link, and that disabling them stops the old one.
- Any member may create a tournament. They're its organizer until it's handed over, and may play in it.
- A tournament has 2 to 128 entrants. A newcomer starts at the bottom of the ranking.
- In a day, by UTC, a member can create 50 tournaments and make 5,000 changes to tournaments. Those in a tournament that has been deleted don't count. Automatic choices and saving a shortlist neither need nor use that allowance.
- Members are told apart by name, so nobody can join, be invited or rename themselves with a name that another member has. Names that differ only in case, spacing or invisible characters count as the same. Members who already share one keep it.
- A guest can't share a name with another entrant, so a member can't enter, or rename themselves, if they would then share a guest's.
- A guest is an entrant with no account. The organizer chooses, reports and confirms for them.
- A member can save, reorder or remove a shortlist only while their turn to choose is still to come in the current round. It has different players from that round's bottom half, who may already be taken. If none is available, the turn waits.
- The names that are sure to be enough are one more than the choices still to be made before the member's, not counting names that are taken.
- A shortlist is kept after it has chosen and after its round is over, so it chooses again if the organizer goes back past its turn. It also chooses for a member who has since been disabled.
- A time limit is 1 to 10,080 whole minutes, and a tournament has none until the organizer sets one. Saving the same limit again changes nothing.
- From the deadline on, a choice by hand is refused. If a shortlist and a deadline are both due, as after an outage, the shortlist chooses.
- In the timeline, someone whose invitation has since been deleted is "now Former member".
- When time runs out, the timeline's entry bears the name of whoever is then the organizer. The match counts as neither a regret nor a time chosen, but can be an upset.
- Only a tournament with a time limit sends mail. When a clock starts, its player is mailed, or the organizer for a guest, unless a shortlist chooses. When a round opens, the members who choose later in it are mailed to make a shortlist. Setting a limit partway through a round doesn't mail them.
- There's no cap on a tournament's mail, and no opting out.
- Mail that can't be sent holds nothing up. It's tried again for up to three days, and dropped once it's out of date. A disabled member isn't mailed.
- A match can be played as soon as it's made, while others are still choosing.
- The organizer has "Confirm reported results" whenever the current round has a result for it to confirm, even while players are choosing. Its list is in match order, and stays as it was when opened.
- That list covers the organizer's own match where its card lets them confirm: when their opponent reported it, or is a guest. Their own report against a member isn't listed. If it confirms a defeat that their opponent reported, they can't clear that, though an admin who referees it can.
- A listed match that has changed since is left, and the others are confirmed. It counts as changed if it was reported again, even in the same words, or if one of its players has a new name. The page says how many were confirmed, and how many left.
- Each result on that list gets its own timeline entry, and counts as one of the day's changes. If there aren't enough of those left, none is confirmed.
- While the organizer's match against a member is reported or disputed, its card tells everyone that an admin can settle it, or that the tournament can be handed over.
- The first screen gives a member one thing to do in each tournament. A choice that they have to make comes first, and then a dispute in a match that they referee. A choice shows its deadline, also to an organizer who has to choose for a guest.
- Someone who drops out after the start stays in the draw, and loses by walkover.
- The next round opens by itself when the last result is confirmed.
- Deleting a tournament is stopped if it has changed since the organizer saw it, and they can then press again.
- A choice that the organizer makes for a player counts as that player's. For a member, the match says who made it.
- An entry, a move or an edit that changes nothing is accepted, and isn't in the timeline. The same goes for disputing someone else's report in a match that's already disputed, and for handing a tournament to its organizer.
- On the page, no name reorders the words, names or numbers around it, and nor does a title, a score or a remark. Among other words, any characters in it that override the direction of text are left out.
- In the records and the standings, a long name wraps, so that on a phone every figure can be scrolled into view beside it.
- The records count confirmed results in every tournament that hasn't been deleted. A bye isn't a win, and a walkover is. Guests whose names are spelled alike count as one person, under the spelling in the newest tournament.
