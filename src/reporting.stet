// Reporting results, and confirming or disputing them. Each call names the match as the person saw
// it, so nobody confirms a report that was changed under them.
import calls { Seen }
import server/backend { Tx }
import ../share/overview { Fixture, ReportedResult }
import ../share/results { Score, Side }
import ./access
import ./round { Outcome, Report }
import ./showing
import ./state { State }
import ./timeline
import ./tournament { Tournament }
import ./turns

// A referee's word needs no confirming. A player's doesn't end a dispute.
export mutation report(
  edit db: State,
  edit tx: Tx,
  id: Text,
  seen: Seen<Fixture>,
  winner: Side,
  score: Score,
) {
  tournament = as_seen(db, tx, id, seen)
  made = Report { winner, score, reported_by: tx.user_id, revision: showing.revision(db, id) }
  if access.part_in(tx.user_id, tx.role, tournament, seen.value.place) is :referee {
    return save(edit db, edit tx, id, tournament, seen.value, :confirmed(made), "confirmed")
  }

  is_disputed = tournament.match_at(seen.value.place)?.outcome is some(:disputed(_))
  outcome: Outcome = if is_disputed { :disputed(made) } else { :reported(made) }
  save(edit db, edit tx, id, tournament, seen.value, outcome, "reported")
}

export mutation confirm(edit db: State, edit tx: Tx, id: Text, seen: Seen<Fixture>) {
  tournament = as_seen(db, tx, id, seen)
  made = access.report_to_answer(tx, tournament, seen.value.place)
  save(edit db, edit tx, id, tournament, seen.value, :confirmed(made), "confirmed")
}

// Confirms those of the listed results that are still as they were seen, and returns how many.
export mutation confirm_listed(
  edit db: State,
  edit tx: Tx,
  id: Text,
  seen: Seen<List<ReportedResult>>,
) -> Int {
  tournament = access.for_confirming_list(db, tx, id)
  unchanged =
    showing.to_confirm(db, tx.user_id, tx.role, tournament).filter(it => seen.value.has(it))
  if unchanged.is_empty() { return 0 }
  var bracket = tournament.bracket()
  for listed in unchanged {
    made = access.report_to_answer(tx, tournament, listed.fixture.place)
    bracket.set_outcome(listed.fixture.place, :confirmed(made))
    timeline.add(edit db, edit tx, id, "confirmed that {who_won(listed.fixture, made)}")
  }

  turns.save(edit db, edit tx, id, tournament, tournament.with_stage(:started(bracket), tx.now))
  unchanged.size
}

export mutation dispute(edit db: State, edit tx: Tx, id: Text, seen: Seen<Fixture>) {
  tournament = as_seen(db, tx, id, seen)
  made = access.report_to_answer(tx, tournament, seen.value.place)
  save(edit db, edit tx, id, tournament, seen.value, :disputed(made), "disputed")
}

// Returns the tournament, if the user has a say in the match and has seen it as it is now.
fn as_seen(db: State, tx: Tx, id: Str, seen: Seen<Fixture>) -> Tournament {
  tournament = access.for_match(db, tx, id, seen.value.place)
  check_unchanged(db, tournament, seen)
  tournament
}

pub fn check_unchanged(db: State, tournament: Tournament, seen: Seen<Fixture>) {
  place = seen.value.place
  tournament.check_has_match(place)
  current = showing.fixture(db, tournament.rounds()[place.round], place)
  seen.check_unchanged(current, "That match has just changed. Take another look.")
}

fn save(
  edit db: State,
  edit tx: Tx,
  id: Str,
  tournament: Tournament,
  fixture: Fixture,
  outcome: Outcome,
  verb: Str,
) {
  var bracket = tournament.bracket()
  bracket.set_outcome(fixture.place, outcome)
  turns.save(edit db, edit tx, id, tournament, tournament.with_stage(:started(bracket), tx.now))
  made = outcome.report() else panic("only a correction clears a result")
  timeline.add(edit db, edit tx, id, "{verb} that {who_won(fixture, made)}")
}

fn who_won(fixture: Fixture, made: Report) -> Text {
  winner = fixture.seat(made.winner)
  score = if made.score.is_blank() { "" } else { " ({made.score.trim()})" }
  "{winner.name} beat {fixture.opponent_of(winner.player).name}{score}"
}
