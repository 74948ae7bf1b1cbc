// Reporting results, and confirming or disputing them. Each call names the match as the person saw
// it, so nobody confirms a report that was changed under them.
import calls { Seen }
import server/backend { Tx }
import ../share/overview { Fixture, ReportedResult }
import ../share/results { Place, Score, Side, bracketed }
import ./access { Actor }
import ./round { Outcome, Report }
import ./rules/outcomes
import ./showing
import ./state { State }
import ./timeline
import ./tournament { Tournament }
import ./turns

// A referee's word needs no confirming. A player's doesn't end a dispute.
export mutation report(
  edit db: State,
  edit tx: Tx,
  id: Text,
  seen: Seen<Fixture>,
  winner: Side,
  score: Score,
) {
  tournament = access.for_match(db, tx, id, seen.value.place)

  // This comes first, since it says more than that the match has changed.
  check_nothing_to_answer(db, tx, tournament, seen.value.place)
  check_unchanged(db, tournament, seen)
  made = Report { winner, score, reported_by: tx.user_id, revision: showing.revision(db, id) }
  if access.part_in(Actor.of_tx(tx), tournament, seen.value.place) is :referee {
    return save(edit db, edit tx, id, tournament, seen.value, :confirmed(made), "confirmed")
  }

  is_disputed = tournament.match_at(seen.value.place)?.outcome is some(:disputed(_))
  outcome: Outcome = if is_disputed { :disputed(made) } else { :reported(made) }
  save(edit db, edit tx, id, tournament, seen.value, outcome, "reported")
}

fn check_nothing_to_answer(db: State, tx: Tx, tournament: Tournament, place: Place) {
  made = access.report_in_the_way(Actor.of_tx(tx), tournament, place) else return
  winner = showing.fixture(db, tournament.rounds()[place.round], place).seat(made.winner).mention()
  reporter = showing.mention(db, :member(made.reported_by))
  news = "{reporter} has reported that {winner} won{bracketed(score_to_say(made))}"
  fail calls.invalid("{news}. You can confirm or dispute it.")
}

export mutation confirm(edit db: State, edit tx: Tx, id: Text, seen: Seen<Fixture>) {
  tournament = as_seen(db, tx, id, seen)
  made = access.report_to_answer(tx, tournament, seen.value.place)
  save(edit db, edit tx, id, tournament, seen.value, :confirmed(made), "confirmed")
}

// The tournament may have been handed over since the list was opened.
const handed_over = "Nothing was confirmed, since someone else is the organizer now."

// Confirms those of the listed results that are still as they were seen, and returns how many.
export mutation confirm_listed(
  edit db: State,
  edit tx: Tx,
  id: Text,
  seen: Seen<List<ReportedResult>>,
) -> Int {
  // It only ever confirms an undisputed report, as it was made, and as it's shown on the list.
  claim if succeeds {
    old db.tournaments.row(id) is some(was)
      and db.tournaments.row(id) is some(now)
      and every place: Place {
        outcome_at(now, place) == outcome_at(was, place)
          or (outcome_at(was, place) is :reported(made)
            and outcome_at(now, place) == :confirmed(made)
            and seen.value.any(
              listed => listed.fixture.place == place and showing.shows_report(old db, was, listed)
            ))
      }
  }

  tournament = access.for_organizer(db, tx, id, refusal: handed_over)
  unchanged = showing.to_confirm(db, Actor.of_tx(tx), tournament).filter(it => seen.value.has(it))
  if unchanged.is_empty() { return 0 }

  prove every shown in unchanged {
    shown.fixture.place.round == tournament.rounds().size - 1
      and access.may_confirm_in_list(Actor.of_tx(tx), tournament, shown.fixture.place)
      and seen.value.any(
        listed => listed.fixture.place == shown.fixture.place
          and showing.shows_report(db, tournament, listed)
      )
  }

  add_confirmations(edit db, edit tx, id, tournament, unchanged)
  var bracket = tournament.bracket()
  bracket.confirm_reports(unchanged.map(it => it.fixture.place.index))

  // The organizer's own report against a member isn't listed, and so isn't confirmed.
  prove every place: Place {
    if tournament.match_at(place) is some(pairing) and bracket.match_at(place) != pairing {
      access.may_confirm_in_list(Actor.of_tx(tx), tournament, place)
    }
  }

  spec confirmed = tournament.with_stage(:started(bracket), tx.now)
  prove every place: Place {
    outcome_at(confirmed, place) == outcome_at(tournament, place)
      or (outcome_at(tournament, place) is :reported(made)
        and outcome_at(confirmed, place) == :confirmed(made))
  }

  prove outcomes.nobody_confirms_alone(tournament, confirmed, tx.user_id)

  // The timeline's new entries come with a change.
  spec first = unchanged[0].fixture.place
  prove outcome_at(tournament, first) is :reported(_)
  prove outcome_at(confirmed, first) is :confirmed(_)
  turns.save_bracket(edit db, edit tx, id, tournament, bracket)
  unchanged.size
}

fn add_confirmations(
  edit db: State,
  edit tx: Tx,
  id: Str,
  tournament: Tournament,
  results: [ReportedResult],
) {
  claim if succeeds {
    db.events.count_in(:under(id)) == (old db.events).count_in(:under(id)) + results.size
  }

  for done, listed in results {
    invariant db.events.count_in(:under(id)) == (old db.events).count_in(:under(id)) + done

    made = access.report_to_answer(tx, tournament, listed.fixture.place)
    add_entry(edit db, edit tx, id, "confirmed", listed.fixture, made)
  }
}

spec fn outcome_at(tournament: Tournament, place: Place) -> Outcome {
  tournament.match_at(place)?.outcome else :unplayed
}

export mutation dispute(edit db: State, edit tx: Tx, id: Text, seen: Seen<Fixture>) {
  tournament = as_seen(db, tx, id, seen)
  made = access.report_to_answer(tx, tournament, seen.value.place)
  save(edit db, edit tx, id, tournament, seen.value, :disputed(made), "disputed")
}

// Returns the tournament, if the user has a say in the match and has seen it as it is now.
fn as_seen(db: State, tx: Tx, id: Str, seen: Seen<Fixture>) -> Tournament {
  tournament = access.for_match(db, tx, id, seen.value.place)
  check_unchanged(db, tournament, seen)
  tournament
}

pub fn check_unchanged(db: State, tournament: Tournament, seen: Seen<Fixture>) {
  place = seen.value.place
  tournament.check_has_match(place)
  current = showing.fixture(db, tournament.rounds()[place.round], place)
  seen.check_unchanged(current, "That match has just changed. Take another look.")
}

fn save(
  edit db: State,
  edit tx: Tx,
  id: Str,
  tournament: Tournament,
  fixture: Fixture,
  outcome: Outcome,
  verb: Str,
) {
  var bracket = tournament.bracket()
  bracket.set_outcome(fixture.place, outcome)
  if tournament.match_at(fixture.place)?.outcome == outcome { return }  // As in a second dispute.
  turns.save_bracket(edit db, edit tx, id, tournament, bracket)
  made = outcome.report() else panic("only a correction clears a result")
  add_entry(edit db, edit tx, id, verb, fixture, made)
}

// `verb` is what the user did, as in "confirmed".
fn add_entry(edit db: State, edit tx: Tx, id: Str, verb: Str, fixture: Fixture, made: Report) {
  win = fixture.describe_win(made.winner, score_to_say(made))
  timeline.add(edit db, edit tx, id, "{verb} that {win}")
}

// A `Fixture`'s score is only trimmed of ASCII spaces. This also leaves out one that's all other
// kinds.
fn score_to_say(made: Report) -> Str {
  if made.score.is_blank() { "" } else { made.score.trim() }
}
