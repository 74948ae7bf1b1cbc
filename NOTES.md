# Notes

## Open questions about the spec
None.

## Rules that always hold
### The club
- A visitor sees nothing but the sign-in screens. A member sees every tournament. Only staff see email addresses.
- Only an admin closes or opens joining. While it's closed, no visitor gets an account without an invitation, even with a code that was mailed earlier.
- An invitation can't be deleted while its owner is entered in a tournament or organizes one, at any stage, even if they're disabled. So nobody loses their place or their record that way.

### Organizing
- Only the organizer ranks the entrants, enters or removes other people, sets the time limit, and starts, edits or deletes the tournament. Only they or an admin hand it over. A member can enter or withdraw themselves.
- Nobody enters twice. While it's being played, nobody enters, leaves or is ranked by hand.

### Rounds
- Byes go to the highest ranks, and fill the first round to a power of two, so no later round has any. With 6 entrants, ranks 1 and 2 have byes, and 3 and 4 choose from 5 and 6.
- The rest of the top half choose in order of rank, only from the bottom half, and nobody is chosen twice in a round. The last two are paired without a choice, as are the finalists.
- Each winner keeps the better of the two ranks, and each loser is out, so surviving players always hold different ranks.
- The next round's choosing can't begin until every result is confirmed.
- Play never stalls. Until there's a champion, there's a choice to make or a result to settle.

### Choosing
- Only the player whose turn it is, or the organizer, can choose. A choice names whoever made it, and nobody can add a remark for another member.
- An automatic choice is made only at that player's turn, and has no remark. A shortlist gives its first available name, as the player's own choice. Once their whole time is up, the lowest-ranked opponent who's available is given, as the organizer's standing instruction.
- Each turn gets the whole time limit. Only a new limit restarts a turn's clock, and a restart of the server doesn't. If the server was down at a deadline, only that one turn runs out.
- A turn that was given back never ends by itself. It has no clock, and ignores the shortlist. The turns after it are as usual.
- Nobody but its owner, not even the organizer or an admin, can see or edit a shortlist, or tell that it exists before it chooses. It's for one round, goes if that round is undone, and never blocks a correction.

### Results
- Only a match's two players, the organizer, or an admin who referees it can change its result. A report names whoever made it.
- An admin referees any match that the organizer plays in and they don't. They record, confirm or clear its result, as the organizer does for other matches. That gives them no say in choices or other matches, and gives other staff nothing.
- Nobody confirms their own report of their own match, except an organizer who played a guest.
- Until a player's report is disputed, their opponent's own is refused, even if it says the same, and they're told what was reported. A player can replace their own report, and a referee can record the result.
- A dispute lasts until the result is confirmed or cleared. Meanwhile either player can report again, and the other can confirm the latest report.
- Only the organizer, and not even an admin, confirms several results at once. That confirms only undisputed reports that they were shown, exactly as shown, and each keeps its reporter and score.

### Undoing
- Only the organizer takes back a choice or reopens the entries. Only they, or an admin who referees the match, clear a result, and there has to be one to clear.
- Nobody, whatever their role, erases a defeat of their own or a result that may become one. In their own match, an organizer can clear only a confirmed win. They can't delete a tournament that holds a confirmed defeat of theirs, or while their match against a member is reported or disputed. The one exception is a result that they themselves reported against a guest.
- A choice or a confirmed result has to be undone before it's replaced, even by the organizer.
- No correction loses a choice or a result in another match, so the entries can only be reopened while there are none. To go further back, the organizer undoes the later steps first.

### The timeline
- It has every change to a tournament, including its entries, ranking, details and time limit, with who made it and when. Saving a shortlist isn't one. It gains no entry without a change, nobody can rewrite it, and it goes when its tournament is deleted.
- Each entry keeps the name that it was made under, also for an automatic choice. If the person's name is now different, that follows in brackets, as "now Former member" if their invitation has been deleted.

## Other rules that a user would notice
### Accounts and names
- Joining stays as an admin left it over a restart, and other staff can see which it is. A code that was mailed before it closed works again if it's opened within the code's hour.
- The refusal to delete an invitation names the newest tournament that's in the way. It says that inviting them again sends a new link, and that disabling them stops the old one.
- Nobody can join, be invited or rename themselves with a name that another member has. Names that differ only in case, spacing or invisible characters count as the same.
- A guest can't share a name with another entrant, so a member can't enter, or rename themselves, if they would then share a guest's.
- On the page, no name reorders the words, names or numbers around it, and nor does a title, a score or a remark. Among other words, any characters in it that override the direction of text are left out.

### Tournaments
- A tournament has 2 to 128 entrants, who may include its organizer. A newcomer starts at the bottom of the ranking.
- Someone who drops out after the start stays in the draw, and loses by walkover.
- The day's allowance, which README.md gives, goes by UTC. An automatic choice or saving a shortlist neither needs nor uses it.
- A call that changes nothing is accepted, and isn't in the timeline. That goes for an entry, a move, an edit, the same time limit, a handover to the organizer, and disputing someone else's report in a match that's already disputed.
- Deleting a tournament is stopped if it has changed since the organizer saw it, and they can then press again.
- The first screen gives a member one thing to do in each tournament. A choice that they have to make comes first, and then a dispute in a match that they referee. A choice shows its deadline, also to an organizer who has to choose for a guest.

### Turns
- A choice that the organizer makes for a player counts as that player's. For a member, the match says who made it.
- A member can save, reorder or remove a shortlist only while their turn to choose is still to come in the current round. It has different players from that round's bottom half, who may already be taken. If none is available, the turn waits.
- The names that are sure to be enough are one more than the choices still to be made before the member's, not counting names that are taken.
- A shortlist is kept after it has chosen and after its round is over, so it chooses again if the organizer goes back past its turn. It also chooses for a member who has since been disabled.
- A time limit is 1 to 10,080 whole minutes, and a tournament has none until the organizer sets one.
- From the deadline on, a choice by hand is refused. If a shortlist and a deadline are both due, as after an outage, the shortlist chooses. When time runs out, the timeline's entry bears the name of whoever is then the organizer.

### Mail
- Only a tournament with a time limit sends mail. When a clock starts, its player is mailed, or the organizer for a guest, unless a shortlist chooses. When a round opens, the members who choose later in it are mailed to make a shortlist. Setting a limit partway through a round doesn't mail them.
- Mail that can't be sent holds nothing up. It's tried again for up to three days, and dropped once it's out of date. A disabled member isn't mailed.

### Results
- A match can be played as soon as it's made, while others are still choosing.
- While the organizer's match against a member is reported or disputed, its card tells everyone that an admin can settle it, or that the tournament can be handed over.
- The organizer has "Confirm reported results" whenever the current round has a result for it to confirm, even while players are choosing. Its list is in match order, and stays as it was when opened. It has their own match if their opponent reported it or is a guest.
- A listed match that has changed since is left, and the others are confirmed. It counts as changed if it was reported again, even in the same words, or if one of its players has a new name. The page says how many were confirmed, and how many left.
- Each result on that list gets its own timeline entry, and counts as one of the day's changes. If there aren't enough of those left, none is confirmed.

### Records
- The records count confirmed results in every tournament that hasn't been deleted. A bye isn't a win, and a walkover is. Guests whose names are spelled alike count as one person, under the spelling in the newest tournament.
- A match that nobody chose, because its players were the last two or time ran out, can be an upset. It's neither a regret nor a time chosen.
- In the records and the standings, a long name wraps, so that on a phone every figure can be scrolled into view beside it.
