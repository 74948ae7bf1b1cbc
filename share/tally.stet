// What each player has done, in one tournament or in several.
import fields
import ./overview { Overview }
import ./players { Player }

// A bye isn't a win. An upset is a win as the underdog, and a regret is a loss to someone they
// chose.
pub data Tally {
  player: Player,
  name: Text,
  titles: Int = 0,
  wins: Int = 0,
  losses: Int = 0,
  upsets: Int = 0,
  regrets: Int = 0,
  times_chosen: Int = 0,
}

pub Tally is fields.Fields

pub fn Tally.add(edit self, other: Tally) {
  @titles += other.titles
  @wins += other.wins
  @losses += other.losses
  @upsets += other.upsets
  @regrets += other.regrets
  @times_chosen += other.times_chosen
}

pub fn add_tournament(edit tallies: Map<Player, Tally>, overview: Overview) {
  if overview.rounds.is_empty() { return }
  for seat in overview.entrants {
    _ = tallies.get_or_insert(seat.player, Tally { player: seat.player, name: seat.name })
  }

  if overview.champion is some(champion) { tallies[champion.player].titles += 1 }
  for shown in overview.rounds.flat_map(round => round.matches) {
    (favorite, underdog) = (shown.fixture.favorite.player, shown.fixture.underdog.player)
    if shown.fixture.winner() is some(winner) { tallies[winner.player].wins += 1 }
    if shown.fixture.loser() is some(loser) { tallies[loser.player].losses += 1 }
    if shown.fixture.is_upset() { tallies[underdog].upsets += 1 }
    if shown.is_regretted() { tallies[favorite].regrets += 1 }
    if shown.was_chosen { tallies[underdog].times_chosen += 1 }
  }
}
