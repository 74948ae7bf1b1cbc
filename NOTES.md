# Notes

## Open questions about the spec
- **May an organizer delete a tournament before their defeat is confirmed?** They can, since only a confirmed defeat stops them. So if Ann reports that she beat Olga, Olga can delete the tournament until an admin confirms it. The alternative is to refuse while the organizer's own match against a member is reported or disputed.

## Rules that always hold
### Who may see and do what
- A visitor sees nothing but the sign-in screens. A member sees every tournament. Only staff see email addresses.
- Only an admin closes or opens joining. While it's closed, no visitor gets an account without an invitation, even with a code that was mailed earlier.
- Only the organizer ranks the entrants, enters or removes other people, and starts, edits or deletes the tournament. A member can enter or withdraw themselves.
- Only the player whose turn it is, or the organizer, can choose.
- Only a match's two players, the organizer, or an admin who referees it can change its result.
- An admin who isn't one of its two players referees any match that the organizer plays in. They record, confirm or clear its result, as the organizer does for other matches. That gives them no say in choices or other matches, and gives other staff nothing.
- Nobody confirms their own report of their own match, except an organizer who played a guest.
- Only the organizer can take back a choice or reopen the entries. Only they, or an admin who referees the match, can clear a result.
- Nobody, whatever their role, clears their own confirmed defeat or deletes a tournament that holds it, unless they themselves reported it against a guest.
- In their own match, the organizer can clear only a confirmed win of theirs, or a result that they themselves reported against a guest.
- A choice or a report names whoever made it, and nobody can add a remark for another member.
- Only the organizer or an admin can hand a tournament over.
- The timeline has every change to a tournament, including its entries, ranking and details, with who made it and when. Nobody can rewrite it. It goes when its tournament is deleted.

### The tournament
- Nobody enters twice. While it's being played, nobody enters, leaves or is ranked by hand.
- Byes go to the highest ranks, and fill the first round to a power of two, so no later round has any. With 6 entrants, ranks 1 and 2 have byes, and 3 and 4 choose from 5 and 6.
- The rest of the top half choose in order of rank, and only from the bottom half.
- Nobody is chosen twice in a round.
- The last two in a round are paired without a choice, as are the finalists. If the favorite loses that match, it's an upset but not a regret.
- Each winner keeps the better of the two ranks, and each loser is out.
- Surviving players always hold different ranks.
- The next round's choosing can't begin until every result is confirmed.
- A dispute lasts until the result is confirmed or cleared. Either player can still report again, and the other can confirm the latest report.
- Play never stalls. Until there's a champion, there's a choice to make or a result to settle.
- Correcting one match never loses a choice or a result in another. To go further back, the organizer undoes the later steps first.
- A match that has no result can't be cleared.
- A choice or a confirmed result has to be undone before it's replaced, even by the organizer.
- The entries can only be reopened while there's no choice or result to lose.

## Other rules that a user would notice
- Joining starts open, also on existing data, and stays as an admin left it over a restart. Other staff can see which it is. A code that was mailed before it closed works again if it's opened within the code's hour.
- Any member may create a tournament. They're its organizer until it's handed over, and may play in it.
- A tournament has 2 to 128 entrants. A newcomer starts at the bottom of the ranking.
- In a day, by UTC, a member can create 50 tournaments and make 5,000 changes to tournaments. Those in a tournament that has been deleted don't count.
- Members are told apart by name, so nobody can join, be invited or rename themselves with a name that another member has. Names that differ only in case, spacing or invisible characters count as the same. Members who already share one keep it.
- A guest can't share a name with another entrant, so a member can't enter, or rename themselves, if they would then share a guest's.
- A guest is an entrant with no account. The organizer chooses, reports and confirms for them.
- A match can be played as soon as it's made, while others are still choosing.
- While the organizer's match against a member is reported or disputed, its card tells everyone that an admin can settle it, or that the tournament can be handed over.
- The first screen gives a member one thing to do in each tournament. A choice that they have to make comes first, and then a dispute in a match that they referee.
- Someone who drops out after the start stays in the draw, and loses by walkover.
- The next round opens by itself when the last result is confirmed.
- Deleting a tournament is stopped if it has changed since the organizer saw it, and they can then press again.
- A choice that the organizer makes for a player counts as that player's. For a member, the match says who made it.
- An entry, a move or an edit that changes nothing isn't in the timeline.
- The records count confirmed results in every tournament that hasn't been deleted. A bye isn't a win, and a walkover is. Guests whose names are spelled alike count as one person, under the spelling in the newest tournament.
