// Players in order of rank. A rank is a place in this list, counting from 1, so two players can't
// share one.
import calls
import server/store
import ../share/players { Player, max_entrants }

pub type Ranking { pub readonly players: List<Player> = [] }
  claim @players.size <= max_entrants
  claim are_different(@players)

pub Ranking is store.Row

pub fn are_different(players: [Player]) -> Bool {
  every i, first in players {
    every j, second in players { i == j or first != second }
  }
}

pub fn Ranking.new(players: [Player] = []) -> Ranking {
  proved require players.size <= max_entrants and are_different(players)

  Ranking { players }
}

pub fn Ranking.size(self) -> Size { @players.size }

pub fn Ranking.holder(self, rank: Int) -> Player { @players[rank - 1] }

pub fn Ranking.rank_of(self, player: Player) -> Int? {
  claim if result is some(rank) { @holder(rank) == player } else { not @players.has(player) }

  @players.find(player).map(index => index + 1)
}

// A newcomer starts at the bottom.
pub fn Ranking.add(edit self, player: Player) {
  claim succeeds == (not (old @players).has(player) and old @size() < 128)
  claim if succeeds { @players == old @players + [player] } else { @players == old @players }

  if @players.has(player) { fail calls.invalid("That player has already entered.") }
  if @size() == max_entrants {
    fail calls.invalid("This tournament is full, with {max_entrants} entrants.")
  }

  @players.push(player)
}

pub fn Ranking.remove(edit self, player: Player) {
  claim @players == (old @players).filter(other => other != player)

  @players.retain(other => other != player)
}

// Puts `player` just above `next`, or at the bottom if that's none. Naming a neighbor and not a
// rank keeps the move's meaning when others have entered or left meanwhile.
pub fn Ranking.move(edit self, player: Player, next: Player?) {
  claim succeeds
    == ((old @players).has(player) and if next is some(neighbor) { (old @players).has(neighbor) })
  claim if fails or next == player { @players == old @players }
  claim if succeeds and next != player {
    @rank_of(player) is some(rank) and @players.get(rank) == next
  }

  // Nobody is lost or added, and the others keep their order.
  claim @size() == old @size()
  claim @players.filter(other => other != player) == (old @players).filter(other => other != player)

  from = @index_of(player)
  to = if next is some(neighbor) { @index_of(neighbor) } else { @size() }
  landing = if to > from { to - 1 } else { to }
  proof leaving_out(@players, from, player)
  _ = @players.remove(from)
  spec others = @players
  @players.insert(landing, player)
  prove identical(@players[..landing] + @players[landing + 1..], others)
  proof leaving_out(@players, landing, player)
}

// Taking a player out of a list leaves the others in their order.
proof fn leaving_out(players: [Player], index: Int, player: Player) {
  require 0 <= index < players.size and players[index] == player
  claim players.filter(other => other != player)
    == (players[..index] + players[index + 1..]).filter(other => other != player)
}

fn Ranking.index_of(self, player: Player) -> Size {
  @players.find(player) else fail calls.invalid("One of those players has just withdrawn.")
}
