// Undoing a mistake. Each of these goes back one step, and is refused if something has been built
// on that step since.
import calls { Seen }
import server/backend { Tx }
import ../share/overview { Fixture }
import ./access
import ./reporting
import ./rules/outcomes
import ./state { State }
import ./timeline
import ./turns

export mutation take_back_choice(edit db: State, edit tx: Tx, id: Text, seen: Seen<Fixture>) {
  tournament = access.for_organizer(db, tx, id)
  reporting.check_unchanged(db, tournament, seen)
  var bracket = tournament.bracket()
  bracket.take_back_choice(seen.value.place)
  turns.save(edit db, edit tx, id, tournament, tournament.with_turn_given_back(bracket))
  Fixture { favorite, underdog, .. } = seen.value
  deed = "took back {favorite.mention()}'s choice of {underdog.mention()}"
  timeline.add(edit db, edit tx, id, deed)
}

export mutation clear_result(edit db: State, edit tx: Tx, id: Text, seen: Seen<Fixture>) {
  tournament = access.for_clearing(db, tx, id, seen.value.place)
  reporting.check_unchanged(db, tournament, seen)
  var bracket = tournament.bracket()
  bracket.clear_result(seen.value.place)
  turns.save_bracket(edit db, edit tx, id, tournament, bracket)
  db.remove_shortlists(:under((id, seen.value.place.round + 1)))
  Fixture { favorite, underdog, .. } = seen.value
  deed = "cleared the result of {favorite.mention()} v {underdog.mention()}"
  timeline.add(edit db, edit tx, id, deed)

  // The rest is for the proof of the store's rules. `for_clearing` has refused a lasting defeat.
  prove outcomes.own_defeats_stand(tournament, db.tournaments.row(id), tx.user_id)

  // At most one round was undone, and its shortlists have gone with it.
  spec kept = seen.value.place.round + 1
  prove db.tournaments.row(id)?.rounds().size == kept
  prove (old db.tournaments).row(id)?.rounds().size == tournament.rounds().size
  proof state.one_round_is_dropped(db, id, kept, tournament.rounds().size)
}

export mutation reopen_entries(edit db: State, edit tx: Tx, id: Text) {
  tournament = access.for_organizer(db, tx, id)
  if not tournament.bracket().is_untouched() {
    fail calls.invalid("Play has begun. Take back its results and choices first.")
  }

  reopened = tournament.with_stage(:entering(tournament.entrants()), tx.now)
  turns.save(edit db, edit tx, id, tournament, reopened)
  db.remove_shortlists(:under(id))
  timeline.add(edit db, edit tx, id, "reopened the entries")
}
