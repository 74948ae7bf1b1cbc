// The store's rules for who chooses an opponent, and in whose name.
import server/saved_state { Tx }
import ../../share/players { Player }
import ../../share/results { Place }
import ../round { Round }
import ../state { State }
import ../tournament { Tournament }
import ./lookups { all_edits, all_places, choice_at, next_place, players_at }

pub fn keep(before: State, after: State, edit tx: Tx) {
  var kept = tx.keeps_rule(
    "only the player whose turn it is, or the organizer, chooses",
    all_edits(before, after, (was, now) => only_chooser_chooses(was, now, tx.user_id)),
  )
  proved require kept

  kept = tx.keeps_rule(
    "nobody chooses or speaks in another's name",
    all_edits(before, after, (was, now) => choices_are_signed(was, now, tx.user_id)),
  )
  proved require kept
}

// `automatic_choices_are_due` judges those that nobody makes by hand.
fn only_chooser_chooses(was: Tournament, now: Tournament, user_id: Str) -> Bool {
  was.organizer_id == user_id or all_places(was, now, place => {
    choice_at(now, place) == choice_at(was, place)
      or is_turn_of(was, place, user_id)
      or is_automatic(now, place)
  })
}

// A remark is shown as the chooser's own words, so nobody else may add one for a member.
fn choices_are_signed(was: Tournament, now: Tournament, user_id: Str) -> Bool {
  all_places(was, now, place => {
    if choice_at(now, place) == choice_at(was, place) { return true }
    (_, choice) = choice_at(now, place) else return true
    (chooser, _) = players_at(now, place) else return false
    (choice.made_by == user_id or is_automatic(now, place))
      and (choice.remark.is_empty() or chooser == :member(user_id) or chooser is :guest(_))
  })
}

fn is_turn_of(tournament: Tournament, place: Place, user_id: Str) -> Bool {
  next_place(tournament) == place and tournament.turn()?.chooser == Player.member(user_id)
}

fn is_automatic(tournament: Tournament, place: Place) -> Bool {
  choice_at(tournament, place) is some((_, choice)) and choice.means is not :by_hand
}

// ## Automatic choices
// state.stet applies this rule, since it needs a shortlist.

// An automatic choice ends the current turn, which wasn't given back, and says nothing. `listed` is
// the shortlist of the player whose turn it was.
pub fn automatic_choices_are_due(
  was: Tournament,
  now: Tournament,
  at: Moment,
  listed: [Player],
) -> Bool {
  all_places(was, now, place => {
    if choice_at(now, place) == choice_at(was, place) { return true }
    (rank, choice) = choice_at(now, place) else return true
    is_in_turn =
      next_place(was) == place and was.clock is not :given_back and choice.remark.is_empty()
    match choice.means {
      :by_hand => true
      :shortlist => is_in_turn
        and is_turn_of(was, place, choice.made_by)
        and is_first_left(was.rounds()[place.round], rank, listed)
      :timeout => is_in_turn
        and choice.made_by == was.organizer_id
        and was.clock is :runs_until(deadline)
        and at >= deadline
        and is_lowest_left(was.rounds()[place.round], rank)
    }
  })
}

fn is_first_left(round: Round, rank: Int, listed: [Player]) -> Bool {
  position = listed.find(round.ranking.holder(rank)) else return false
  listed[..position].all(earlier => {
    other = round.ranking.rank_of(earlier) else return true
    other <= round.top_half() or is_taken(round, other)
  })
}

fn is_lowest_left(round: Round, rank: Int) -> Bool {
  every other in 1..=round.ranking.size() { other <= rank or is_taken(round, other) }
}

fn is_taken(round: Round, rank: Int) -> Bool {
  round.matches.any(pairing => pairing.underdog == rank)
}
