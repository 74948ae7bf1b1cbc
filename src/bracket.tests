import random
import ../share/results { Side }
import ./ranking { letters_of, ranking_of }
import ./round { plain_choice, win_for }

// Confirms a result in the current round.
pub fn settle(edit bracket: Bracket, index: Int, winner: Side) {
  bracket.set_outcome(Place { round: bracket.current_index(), index }, :confirmed(win_for(winner)))
}

// This has no later round, even if `first` is over.
pub fn with_only(first: Round) -> Bracket { Bracket { rounds: [first] } }

test "the next round waits for the last confirmation" {
  var bracket = Bracket(ranking_of("ABCDEF"))
  bracket.choose(:guest("F"), plain_choice)
  settle(edit bracket, 0, :underdog)
  bracket.set_outcome(Place { round: 0, index: 1 }, :reported(win_for(:favorite)))
  expect bracket.chooser() is none
  expect bracket.choose(:guest("D"), plain_choice) fails _
  settle(edit bracket, 1, :favorite)
  expect bracket.chooser() == Player.guest("A") and letters_of(bracket.current().ranking) == "ABFD"
}

test "a round isn't over while someone has yet to choose" {
  var bracket = Bracket(ranking_of("ABCDEFGH"))
  bracket.choose(:guest("F"), plain_choice)
  settle(edit bracket, 0, :favorite)
  expect bracket.rounds.size == 1 and bracket.chooser() == Player.guest("B")
}

test "it takes two to start, and the final's winner is the champion" {
  expect Bracket(ranking_of(each("", "A"))) fails _
  var bracket = Bracket(ranking_of("AB"))
  expect bracket.champion() is none
  settle(edit bracket, 0, :underdog)
  expect bracket.champion() == Player.guest("B")
  expect settle(edit bracket, 0, :favorite) fails e and e.message.contains("already been confirmed")
}

// ## A plain model
// Here each player carries their rank as a number, as they would on paper.

data Ranked { player: Player, rank: Int }

// Plays a round at random, both on paper and in the bracket, and returns who survives on paper.
fn play_round(edit bracket: Bracket, field: [Ranked], edit rng: random.Rng) -> List<Ranked> {
  var places = 1
  while places * 2 < field.size { places *= 2 }
  byes = 2 * places - field.size
  var survivors: List<Ranked> = copy field[..byes], pool: List<Ranked> = copy field[places..]
  for index, favorite in field[byes..places] {
    underdog = pool.remove(rng.below(pool.size))
    if not pool.is_empty() {
      expect bracket.chooser() == favorite.player
      bracket.choose(underdog.player, plain_choice)
    }

    side = Side.all[rng.below(2)]
    settle(edit bracket, index, side)
    winner = if side is :favorite { favorite.player } else { underdog.player }
    survivors.push(Ranked { player: winner, rank: min(favorite.rank, underdog.rank) })
  }

  survivors.sorted_by(survivor => survivor.rank)
}

// Plays a whole tournament at random, and checks each round against the model.
pub fn played_out(size: Int, seed: u64) -> Bracket {
  var field = List.filled_by(size, i => Ranked { player: :guest("P{i + 1}"), rank: i + 1 })
  var entrants = Ranking(), rng = random.new(seed)
  for entrant in field { entrants.add(entrant.player) }
  var bracket = Bracket(entrants)
  while field.size > 1 {
    expect bracket.current().ranking.size() == field.size
    expect field.all(it => bracket.current().ranking.rank_of(it.player) == it.rank)
    field = play_round(edit bracket, field, edit rng)
  }

  expect bracket.champion() == field[0].player
  bracket
}

test "a tournament of every size plays out as it would on paper" {
  size = each(2..=128)
  _ = played_out(size, u64(size))
}
