// How the rules in this folder look at a change. They compare a tournament as it `was` with how it
// is `now`, one place in the draw at a time.
import ../../share/players { Player, max_entrants }
import ../../share/results { Place }
import ../round { Choice, Outcome }
import ../state { State }
import ../tournament { Tournament }

// Tests each tournament that was there before a change, and has been edited by it.
pub inline fn all_edits(
  before: State,
  after: State,
  rule: fn(Tournament, Tournament) -> Bool,
) -> Bool {
  after.tournaments.all_changes(before.tournaments, (_, was, now) => {
    rule(was else return true, now else return true)
  })
}

// Tests every place where a match could be, before the change or after it.
pub inline fn all_places(was: Tournament, now: Tournament, rule: fn(Place) -> Bool) -> Bool {
  every round in 0..max(was.rounds().size, now.rounds().size) {
    every index in 0..max_entrants / 2 { rule(Place { round, index }) }
  }
}

pub proof fn no_match_is_left_out(was: Tournament, now: Tournament, place: Place) {
  require was.match_at(place) is not none or now.match_at(place) is not none
  claim not all_places(was, now, other => other != place)
}

// Where the current round's next match would go.
pub fn next_place(tournament: Tournament) -> Place? {
  :started(bracket) = tournament.stage else return none
  Place { round: bracket.current_index(), index: bracket.current().matches.size }
}

// The rank that was chosen, and how.
pub fn choice_at(tournament: Tournament, place: Place) -> (Int, Choice)? {
  pairing = try tournament.match_at(place)
  (pairing.underdog, try pairing.choice)
}

pub fn outcome_at(tournament: Tournament, place: Place) -> Outcome {
  tournament.match_at(place)?.outcome else :unplayed
}

// The favorite and the underdog.
pub fn players_at(tournament: Tournament, place: Place) -> (Player, Player)? {
  pairing = try tournament.match_at(place)
  ranking = tournament.rounds()[place.round].ranking
  (ranking.holder(pairing.favorite), ranking.holder(pairing.underdog))
}

// This is none unless the user plays in that match.
pub fn opponent_of(tournament: Tournament, place: Place, user_id: Str) -> Player? {
  (favorite, underdog) = try players_at(tournament, place)
  if favorite == :member(user_id) { return underdog }
  if underdog == :member(user_id) { favorite } else { none }
}

// The last two in a round are paired by themselves, so a blank match may come and go.
pub fn is_kept(was: Tournament, now: Tournament, place: Place) -> Bool {
  (is_blank(was, place) and is_blank(now, place))
    or (now.match_at(place) == was.match_at(place)
      and players_at(now, place) == players_at(was, place))
}

pub fn is_blank(tournament: Tournament, place: Place) -> Bool {
  pairing = tournament.match_at(place) else return true
  pairing.choice is none and pairing.outcome is :unplayed
}
