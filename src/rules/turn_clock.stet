// The store's rules for each turn's deadline.
import server/saved_state { Tx }
import ../state { State }
import ../tournament { Tournament }
import ./lookups { all_edits, choice_at, next_place }

pub fn keep(before: State, after: State, edit tx: Tx) {
  var kept = tx.keeps_rule(
    "a turn that's given back stays so until it ends",
    all_edits(before, after, given_back_turns_are_marked),
  )
  proved require kept

  kept = tx.keeps_rule(
    "each turn gets the whole time limit",
    all_edits(before, after, (was, now) => turns_get_their_time(was, now, tx.now)),
  )
  proved require kept
}

// A turn is marked from when its choice is taken back until it ends, and no other turn is.
fn given_back_turns_are_marked(was: Tournament, now: Tournament) -> Bool {
  is_given_back = if now.turn() == was.turn() {
    was.clock is :given_back
  } else {
    next_place(now) is some(place) and choice_at(was, place) is not none
  }

  (now.clock is :given_back) == is_given_back
}

// The whole limit is counted from when the turn began or the limit changed, which is `at`.
fn turns_get_their_time(was: Tournament, now: Tournament, at: Moment) -> Bool {
  if now.turn() == was.turn() and now.time_limit == was.time_limit { return now.clock == was.clock }
  if now.clock is :given_back { return true }
  if now.turn() is not none and now.time_limit is some(minutes) {
    now.clock == :runs_until(at + minutes * 60s)
  } else {
    now.clock is :untimed
  }
}
