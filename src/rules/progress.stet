// The store's rules for how far one change may move a tournament, forward or back, whoever makes
// it.
import server/saved_state { Tx }
import ../../share/results { Place }
import ../state { State }
import ../tournament { Tournament }
import ./lookups { all_edits, all_places, choice_at, is_blank, is_kept, outcome_at, players_at }

pub fn keep(before: State, after: State, edit tx: Tx) {
  var kept = tx.keeps_rule(
    "reopening the entries loses no choice or result",
    all_edits(before, after, reopening_loses_nothing),
  )
  proved require kept

  kept = tx.keeps_rule(
    "a change takes one step, or only confirms reports",
    all_edits(before, after, (was, now) => one_step_at_a_time(was, now, tx.user_id)),
  )
  proved require kept

  kept = tx.keeps_rule(
    "no change stalls a tournament",
    all_edits(before, after, (was, now) => is_stalled(was) or not is_stalled(now)),
  )
  proved require kept
}

fn reopening_loses_nothing(was: Tournament, now: Tournament) -> Bool {
  now.has_started() or all_places(was, now, place => is_blank(was, place))
}

// A change does one thing to one match, unless it's the organizer's and only confirms reports. So a
// correction never loses a choice or a result in another.
fn one_step_at_a_time(was: Tournament, now: Tournament, user_id: Str) -> Bool {
  if was.organizer_id == user_id and only_confirms_reports(was, now) { return true }
  all_places(was, now, place => {
    is_kept(was, now, place)
      or (is_one_step(was, now, place)
        and all_places(was, now, other => other == place or is_kept(was, now, other)))
  })
}

// Each match that changes had an undisputed report, which is confirmed just as it was made.
fn only_confirms_reports(was: Tournament, now: Tournament) -> Bool {
  all_places(was, now, place => {
    is_kept(was, now, place)
      or (is_one_step(was, now, place)
        and outcome_at(was, place) is :reported(report)
        and outcome_at(now, place) == :confirmed(report))
  })
}

// A choice is made, or taken back while it has no result, and is never altered. A confirmed result
// can only be cleared.
fn is_one_step(was: Tournament, now: Tournament, place: Place) -> Bool {
  (before, after) = (outcome_at(was, place), outcome_at(now, place))
  if was.match_at(place) is none or now.match_at(place) is none { return after == before }
  players_at(now, place) == players_at(was, place)
    and choice_at(now, place) == choice_at(was, place)
    and (before is not :confirmed(_) or after is :unplayed)
}

// Whether play has stopped short of a champion, with nothing that anyone can do to move it on.
pub fn is_stalled(tournament: Tournament) -> Bool {
  :started(bracket) = tournament.stage else return false
  round = bracket.current()
  if round.turn() is not none { return false }
  has_unpaired = round.bye_count() + 2 * round.matches.size < round.ranking.size()
  has_unpaired
    or (round.ranking.size() > 2 and round.matches.all(pairing => pairing.outcome is :confirmed(_)))
}
