// Reporting results, and confirming or disputing them. Each call names the match as the person saw
// it, so nobody confirms a report that was changed under them.
import calls { Seen }
import server/backend { Tx }
import ../share/overview { Fixture, ReportedResult }
import ../share/results { Place, Score, Side, bracketed }
import ./access { Actor }
import ./bracket { Bracket }
import ./round { Outcome, Report }
import ./rules/outcomes
import ./rules/progress
import ./showing
import ./state { State, member_day, most_daily_changes }
import ./timeline
import ./tournament { Tournament }
import ./turns

// A referee's word needs no confirming. A player's doesn't end a dispute.
export mutation report(
  edit db: State,
  edit tx: Tx,
  id: Text,
  seen: Seen<Fixture>,
  winner: Side,
  score: Score,
) {
  tournament = access.for_match(db, tx, id, seen.value.place)

  // This comes first, since it says more than that the match has changed.
  check_nothing_to_answer(db, tx, tournament, seen.value.place)
  check_unchanged(db, tournament, seen)
  made = Report { winner, score, reported_by: tx.user_id, revision: showing.revision(db, id) }
  if access.part_in(Actor.of_tx(tx), tournament, seen.value.place) is :referee {
    return save(edit db, edit tx, id, tournament, seen.value, :confirmed(made), "confirmed")
  }

  outcome: Outcome = if is_disputed(tournament, seen.value.place) {
    :disputed(made)
  } else {
    :reported(made)
  }

  save(edit db, edit tx, id, tournament, seen.value, outcome, "reported")
}

fn check_nothing_to_answer(db: State, tx: Tx, tournament: Tournament, place: Place) {
  made = access.report_in_the_way(Actor.of_tx(tx), tournament, place) else return
  winner = showing.fixture(db, tournament.rounds()[place.round], place).seat(made.winner).mention()
  reporter = showing.mention(db, :member(made.reported_by))
  news = "{reporter} has reported that {winner} won{bracketed(score_to_say(made))}"
  fail calls.invalid("{news}. You can confirm or dispute it.")
}

export mutation confirm(edit db: State, edit tx: Tx, id: Text, seen: Seen<Fixture>) {
  tournament = as_seen(db, tx, id, seen)
  made = access.report_to_answer(tx, tournament, seen.value.place)
  save(edit db, edit tx, id, tournament, seen.value, :confirmed(made), "confirmed")
}

export mutation dispute(edit db: State, edit tx: Tx, id: Text, seen: Seen<Fixture>) {
  tournament = as_seen(db, tx, id, seen)
  made = access.report_to_answer(tx, tournament, seen.value.place)
  if is_disputed(tournament, seen.value.place) { return }  // A second dispute changes nothing.
  save(edit db, edit tx, id, tournament, seen.value, :disputed(made), "disputed")
}

fn is_disputed(tournament: Tournament, place: Place) -> Bool {
  tournament.match_at(place)?.outcome is some(:disputed(_))
}

// Returns the tournament, if the user has a say in the match and has seen it as it is now.
fn as_seen(db: State, tx: Tx, id: Str, seen: Seen<Fixture>) -> Tournament {
  tournament = access.for_match(db, tx, id, seen.value.place)
  check_unchanged(db, tournament, seen)
  tournament
}

pub fn check_unchanged(db: State, tournament: Tournament, seen: Seen<Fixture>) {
  place = seen.value.place
  tournament.check_has_match(place)
  current = showing.fixture(db, tournament.rounds()[place.round], place)
  seen.check_unchanged(current, "That match has just changed. Take another look.")
}

fn save(
  edit db: State,
  edit tx: Tx,
  id: Str,
  tournament: Tournament,
  fixture: Fixture,
  outcome: Outcome,
  verb: Str,
) {
  // The timeline only takes a change. A report in the same words is one, as it has a new revision.
  require tournament.match_at(fixture.place)?.outcome != outcome

  // The store's rules need this, and the prover doesn't find it by itself.
  claim if succeeds and not progress.is_stalled(tournament) {
    db.tournaments.row(id) is some(now) and not progress.is_stalled(now)
  }

  var bracket = tournament.bracket()
  bracket.set_outcome(fixture.place, outcome)
  turns.save_bracket(edit db, edit tx, id, tournament, bracket)
  made = outcome.report() else panic("only a correction clears a result")
  add_entry(edit db, edit tx, id, verb, fixture, made)
}

// `verb` is what the user did, as in "confirmed".
fn add_entry(edit db: State, edit tx: Tx, id: Str, verb: Str, fixture: Fixture, made: Report) {
  win = fixture.describe_win(made.winner, score_to_say(made))
  timeline.add(edit db, edit tx, id, "{verb} that {win}")
}

// This also leaves out a score that's only Unicode spaces, which a `Fixture` keeps for the page.
fn score_to_say(made: Report) -> Str {
  if made.score.is_blank() { "" } else { made.score.trim() }
}

// ## Confirming a list

// The tournament may have been handed over since the list was opened.
const handed_over = "Nothing was confirmed, since someone else is the organizer now."

// Confirms those of the listed results that are still as they were seen, and returns how many.
export mutation confirm_listed(
  edit db: State,
  edit tx: Tx,
  id: Text,
  seen: Seen<List<ReportedResult>>,
) -> Int {
  // It only ever confirms an undisputed report, as it was made, and as it's shown on the list.
  claim if succeeds {
    old db.tournaments.row(id) is some(was)
      and db.tournaments.row(id) is some(now)
      and every place: Place {
        outcome_at(now, place) == outcome_at(was, place)
          or (outcome_at(was, place) is :reported(made)
            and outcome_at(now, place) == :confirmed(made)
            and seen.value.any(
              listed => listed.fixture.place == place and showing.shows_report(old db, was, listed)
            ))
      }
  }

  tournament = access.for_organizer(db, tx, id, refusal: handed_over)
  unchanged = still_as_listed(db, Actor.of_tx(tx), tournament, seen.value)
  if unchanged.is_empty() { return 0 }
  bracket = with_confirmed(tx, tournament, unchanged)
  turns.save_bracket(edit db, edit tx, id, tournament, bracket)
  add_confirmations(edit db, edit tx, id, tournament, unchanged)
  unchanged.size
}

fn still_as_listed(
  db: State,
  actor: Actor,
  tournament: Tournament,
  seen: [ReportedResult],
) -> List<ReportedResult> {
  claim every shown in result {
    may_be_listed(actor, tournament, shown.fixture.place)
      and seen.any(
        listed => listed.fixture.place == shown.fixture.place
          and showing.shows_report(db, tournament, listed)
      )
  }

  showing.to_confirm(db, actor, tournament).filter(it => seen.has(it))
}

// The bracket with these results confirmed. The claims are about the tournament that's then saved,
// and are what `confirm_listed` and the store's rules need of it.
fn with_confirmed(tx: Tx, was: Tournament, results: [ReportedResult]) -> Bracket {
  proved require every listed in results {
    may_be_listed(Actor.of_tx(tx), was, listed.fixture.place)
  }

  spec now = was.with_stage(:started(result), tx.now)
  claim if succeeds {
    every place: Place {
      outcome_at(now, place) == outcome_at(was, place)
        or (outcome_at(was, place) is :reported(made)
          and outcome_at(now, place) == :confirmed(made)
          and results.any(listed => listed.fixture.place == place))
    }
  }

  // Confirming the last of a round's results opens the next round.
  claim if succeeds and not progress.is_stalled(was) { not progress.is_stalled(now) }

  // The organizer's own report against a member isn't listed, and so isn't confirmed.
  claim if succeeds { outcomes.nobody_confirms_alone(was, now, tx.user_id) }

  // The timeline's new entries come with a change.
  claim if succeeds and results.first() is some(first) {
    outcome_at(was, first.fixture.place) is :reported(_)
      and outcome_at(now, first.fixture.place) is :confirmed(_)
  }

  var bracket = was.bracket()
  bracket.confirm_reports(results.map(it => it.fixture.place.index))
  prove every place: Place {
    if was.match_at(place) is some(pairing) and bracket.match_at(place) != pairing {
      access.may_confirm_in_list(Actor.of_tx(tx), was, place)
    }
  }

  bracket
}

fn add_confirmations(
  edit db: State,
  edit tx: Tx,
  id: Str,
  tournament: Tournament,
  results: [ReportedResult],
) {
  claim if succeeds {
    db.events.count_in(:under(id)) == (old db.events).count_in(:under(id)) + results.size
  }

  claim if succeeds and results.size > 0 { is_within_allowance(db, tx) }

  for done, listed in results {
    invariant db.events.count_in(:under(id)) == (old db.events).count_in(:under(id)) + done
    invariant done == 0 or is_within_allowance(db, tx)

    made = access.report_to_answer(tx, tournament, listed.fixture.place)
    add_entry(edit db, edit tx, id, "confirmed", listed.fixture, made)
  }
}

spec fn outcome_at(tournament: Tournament, place: Place) -> Outcome {
  tournament.match_at(place)?.outcome else :unplayed
}

spec fn may_be_listed(actor: Actor, tournament: Tournament, place: Place) -> Bool {
  place.round == tournament.rounds().size - 1
    and outcome_at(tournament, place) is :reported(_)
    and access.may_confirm_in_list(actor, tournament, place)
}

spec fn is_within_allowance(db: State, tx: Tx) -> Bool {
  db.events.count_by(it => it.changes, member_day(tx.user_id, tx.now)) <= most_daily_changes
}
