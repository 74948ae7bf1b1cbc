// The rounds of a tournament that has started. Only the last one can be played in.
import calls
import server/store
import ../share/players { Player }
import ../share/results { Place }
import ./ranking { Ranking }
import ./round { Choice, Match, Outcome, Round }

pub type Bracket { pub readonly rounds: List<Round> }
  claim not @rounds.is_empty()
  // A round only begins once every result of the one before is confirmed, and is played by that
  // one's survivors.
  claim every i in 1..@rounds.size {
    @rounds[i - 1].is_settled() and @rounds[i - 1].leads_to(@rounds[i].ranking)
  }

pub Bracket is store.Row

pub fn Bracket.new(entrants: Ranking) -> Bracket {
  claim if succeeds {
    result.rounds.size == 1 and result.rounds[0].ranking == entrants
  }

  if entrants.size() < 2 { fail calls.invalid("It takes two entrants to start.") }
  Bracket { rounds: [Round(entrants)] }
}

pub fn Bracket.current_index(self) -> Size { @rounds.size - 1 }

pub fn Bracket.current(self) -> read Round { @rounds[@current_index()] }

pub fn Bracket.match_at(self, place: Place) -> Match? {
  round = try @rounds.get(place.round)
  round.matches.get(place.index)
}

// The player whose turn it is.
pub fn Bracket.chooser(self) -> Player? { @current().ranking.holder(try @current().turn()) }

pub fn Bracket.champion(self) -> Player? {
  final = @current()
  if final.top_half() == 1 and final.is_settled() { final.survivors().holder(1) } else { none }
}

pub fn Bracket.choose(edit self, opponent: Player, choice: Choice) {
  @rounds[@current_index()].choose(opponent, choice)
}

// Confirming a round's last result opens the next round.
pub fn Bracket.set_outcome(edit self, place: Place, outcome: Outcome) {
  claim succeeds
    == ((old self).match_at(place) is some(before) and before.outcome is not :confirmed(_))
  claim if succeeds { @match_at(place)?.outcome == outcome }
  claim if succeeds and @current().is_settled() { @champion() is not none }

  pairing = @match_at(place) else fail calls.not_found("There's no such match.")
  if pairing.outcome is :confirmed(_) {
    fail calls.invalid("That result has already been confirmed.")
  }

  @rounds[place.round].set_outcome(place.index, outcome)
  if @current().is_settled() and @current().top_half() > 1 {
    @rounds.push(Round(@current().survivors()))
  }
}
