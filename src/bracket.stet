// The rounds of a tournament that has started. Only the last one can be played in.
import calls
import server/store
import ../share/players { Player }
import ../share/results { Place }
import ./ranking { Ranking }
import ./round { Choice, Match, Outcome, Round }

pub type Bracket { pub readonly rounds: List<Round> }
  claim not @rounds.is_empty()
  // A round only begins once every result of the one before is confirmed, and is played by that
  // one's survivors.
  claim every i in 1..@rounds.size {
    @rounds[i - 1].is_settled() and @rounds[i - 1].leads_to(@rounds[i].ranking)
  }

pub Bracket is store.Row

pub fn Bracket.new(entrants: Ranking) -> Bracket {
  claim if succeeds {
    result.rounds.size == 1 and result.rounds[0].ranking == entrants
  }

  if entrants.size() < 2 { fail calls.invalid("It takes two entrants to start.") }
  Bracket { rounds: [Round(entrants)] }
}

pub fn Bracket.current_index(self) -> Size { @rounds.size - 1 }

pub fn Bracket.current(self) -> read Round { @rounds[@current_index()] }

pub fn Bracket.match_at(self, place: Place) -> Match? {
  round = try @rounds.get(place.round)
  round.matches.get(place.index)
}

// The player whose turn it is.
pub fn Bracket.chooser(self) -> Player? { @current().ranking.holder(try @current().turn()) }

pub fn Bracket.champion(self) -> Player? {
  // There's a champion just when the last two players' result is confirmed, and it's who won.
  spec last = @rounds[@rounds.size - 1]
  claim if last.ranking.size() == 2 and last.matches.get(0)?.outcome is some(:confirmed(report)) {
    result == last.ranking.players[if report.winner is :favorite { 0 } else { 1 }]
  } else {
    result is none
  }

  final = @current()
  if final.top_half() == 1 and final.is_settled() { final.survivors().holder(1) } else { none }
}

pub fn Bracket.choose(edit self, opponent: Player, choice: Choice) {
  // It's the chooser who then plays that opponent.
  claim if succeeds {
    @current().matches.get((old self).current().matches.size) is some(made)
      and (old self).chooser() == @current().player(made, :favorite)
      and @current().player(made, :underdog) == opponent
      and made.choice == choice
  }

  @rounds[@current_index()].choose(opponent, choice)
}

// Confirming a round's last result opens the next round.
pub fn Bracket.set_outcome(edit self, place: Place, outcome: Outcome) {
  claim succeeds
    == ((old self).match_at(place) is some(before) and before.outcome is not :confirmed(_))
  claim if succeeds { @match_at(place)?.outcome == outcome }
  claim if succeeds and @current().is_settled() { @champion() is not none }

  pairing = @match_at(place) else fail calls.not_found("There's no such match.")
  if pairing.outcome is :confirmed(_) {
    fail calls.invalid("That result has already been confirmed.")
  }

  @rounds[place.round].set_outcome(place.index, outcome)
  @open_next_round_if_due()
}

// `indexes` picks matches in the current round.
pub fn Bracket.confirm_reports(edit self, indexes: [Int]) {
  claim @rounds.size >= old @rounds.size
  claim if @current().is_settled() { @champion() is not none }
  claim every place: Place {
    (old self).match_at(place) is none
      or @match_at(place) == (old self).match_at(place)
      or (place.round == (old self).current_index() and indexes.has(place.index))
  }

  @rounds[@current_index()].confirm_reports(indexes)
  @open_next_round_if_due()
}

fn Bracket.open_next_round_if_due(edit self) {
  if @current().is_settled() and @current().top_half() > 1 {
    @rounds.push(Round(@current().survivors()))
  }
}

// What would hurt the other players most, said without the rules above.
pub proof fn the_champion_entered_and_never_lost(bracket: Bracket, champion: Player, index: Int) {
  require bracket.champion() == champion and 0 <= index < bracket.rounds.size
  claim bracket.rounds[index].is_unbeaten(champion)

  if index + 1 < bracket.rounds.size {
    the_champion_entered_and_never_lost(bracket, champion, index + 1)
    spec next = bracket.rounds[index + 1].ranking
    if next.rank_of(champion) is some(rank) {
      round.survivors_are_unbeaten(bracket.rounds[index], next, rank)
    }
  }
}

pub proof fn only_the_first_round_has_byes(bracket: Bracket, index: Int) {
  require 1 <= index < bracket.rounds.size
  claim bracket.rounds[index].bye_count() == 0
}

// ## Corrections

pub fn Bracket.is_untouched(self) -> Bool { @rounds.size == 1 and @current().is_untouched() }

pub fn Bracket.can_take_back(self, place: Place) -> Bool {
  place.round == @current_index() and @current().can_take_back(place.index)
}

pub fn Bracket.take_back_choice(edit self, place: Place) {
  claim loses_nothing_else(old self, self, place)
  claim if succeeds { undoes_something(old self, self, place) }
  claim succeeds == (old self).can_take_back(place)

  // It's then that chooser's turn again.
  claim if succeeds {
    @current_index() == place.round and @current().turn() == (old self).match_at(place)?.favorite
  }

  if not @can_take_back(place) {
    fail calls.invalid(
      "Only the latest choice can be taken back, and only until it has led to a result."
    )
  }

  @rounds[place.round].take_back(place.index)
}

fn Bracket.has_result(self, place: Place) -> Bool {
  @match_at(place) is some(pairing) and pairing.outcome is not :unplayed
}

// The next round opens by itself, so it doesn't stand in the way until someone has acted in it.
pub fn Bracket.can_clear(self, place: Place) -> Bool {
  @has_result(place)
    and (place.round == @current_index()
      or (place.round == @current_index() - 1 and @current().is_untouched()))
}

pub fn Bracket.clear_result(edit self, place: Place) {
  claim loses_nothing_else(old self, self, place)
  claim if succeeds { undoes_something(old self, self, place) }
  claim if succeeds { @match_at(place)?.outcome == Outcome.unplayed }

  // Only the next round can go with it.
  claim if succeeds {
    @rounds.size == place.round + 1 and old @rounds.size <= place.round + 2
  }

  if not @has_result(place) { fail calls.invalid("That match has no result to clear.") }
  if not @can_clear(place) {
    fail calls.invalid("A later round has begun. Take back its results and choices first.")
  }

  @rounds.truncate(place.round + 1)
  @rounds[place.round].set_outcome(place.index, :unplayed)
}

// Correcting one match never costs anyone a choice or a result in another.
spec fn loses_nothing_else(before: Bracket, after: Bracket, corrected: Place) -> Bool {
  every place: Place {
    if place != corrected and before.match_at(place) is some(other) {
      after.match_at(place) == other or (other.choice is none and other.outcome is :unplayed)
    }
  }
}

// The timeline says of each correction that something was undone, so it has to have been.
spec fn undoes_something(before: Bracket, after: Bracket, corrected: Place) -> Bool {
  after.match_at(corrected) != before.match_at(corrected)
}
