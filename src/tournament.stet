// A tournament, as it's saved.
import calls
import ../share/overview { Details, Turn }
import ../share/results { Place }
import ./bracket { Bracket }
import ./ranking { Ranking }
import ./round { Match, Round }
import ./spelling

pub type Stage = entering(Ranking) | started(Bracket)

pub data Tournament { organizer_id: Text, details: Details, stage: Stage = :entering(Ranking()) }

pub fn Tournament.has_started(self) -> Bool { @stage is :started(_) }

// Everyone who entered, as the organizer ranked them.
pub fn Tournament.entrants(self) -> read Ranking {
  match @stage {
    :entering(ranking) => ranking
    :started(bracket) => bracket.rounds[0].ranking
  }
}

// The same, to be changed, which is refused after the start.
pub fn Tournament.open_ranking(self) -> Ranking {
  :entering(ranking) = @stage else fail calls.invalid("This tournament has already started.")
  ranking
}

// The `spelling.key` of each guest's name.
pub fn Tournament.guest_keys(self) -> List<Text> {
  @entrants().players.filter_map(player => {
    :guest(name) = player else return none
    spelling.key(name)
  })
}

pub fn Tournament.bracket(self) -> Bracket {
  :started(bracket) = @stage else fail calls.invalid("This tournament hasn't started.")
  bracket
}

pub fn Tournament.turn(self) -> Turn? {
  :started(bracket) = @stage else return none
  Turn { round: bracket.current_index(), chooser: try bracket.chooser() }
}

pub fn Tournament.rounds(self) -> [Round] {
  if @stage is :started(bracket) { bracket.rounds } else { [] }
}

pub fn Tournament.match_at(self, place: Place) -> Match? {
  // The rules find every match by this, so they wouldn't notice if it missed one.
  claim every round_index, round in @rounds() {
    every index, pairing in round.matches {
      if place == Place { round: round_index, index } { result == pairing }
    }
  }

  claim if result is not none {
    0 <= place.round < @rounds().size and 0 <= place.index < @rounds()[place.round].matches.size
  }

  if @stage is :started(bracket) { bracket.match_at(place) } else { none }
}

pub fn Tournament.check_has_match(self, place: Place) {
  if @match_at(place) is none { fail calls.not_found("That match is no longer in the draw.") }
}
