// One round: who has a bye, who chooses whom, and who goes on with which rank.
import calls
import server/store
import ../share/halves
import ../share/players { Player }
import ../share/results { Remark, Score, Side }
import ./ranking { Ranking }

// A `shortlist` chooses in its owner's name. A `timeout` is the organizer's standing instruction,
// and so is in theirs.
pub type Means = by_hand | shortlist | timeout

// `made_by` and `reported_by` are account ids.
pub data Choice { made_by: Text, remark: Remark, means: Means = :by_hand }

// `revision` is the tournament's as the report was made, which tells it from a later one in the
// same words. An earlier release's reports have 0.
pub data Report { winner: Side, score: Score, reported_by: Text, revision: Int = 0 }

// A disputed match holds its latest report, which may have come after the dispute.
pub type Outcome = unplayed | reported(Report) | disputed(Report) | confirmed(Report)

pub fn Outcome.report(self) -> Report? {
  match self {
    :unplayed => none
    :reported(report) | :disputed(report) | :confirmed(report) => report
  }
}

// `favorite` and `underdog` are ranks. The last two players in a round are paired with no `choice`.
pub data Match { favorite: Int, underdog: Int, choice: Choice?, outcome: Outcome = :unplayed }

pub fn Match.is_upset(self) -> Bool {
  @outcome is :confirmed(report) and report.winner is :underdog
}

// The matches are in the order that they were made.
pub type Round { pub readonly ranking: Ranking, pub readonly matches: List<Match> }
  claim @ranking.size() >= 2
  // Byes go to the highest ranks, and the rest of the top half choose in order.
  claim @matches.size <= halves.match_count(@ranking.size())
  claim every i, pairing in @matches {
    pairing.favorite == halves.bye_count(@ranking.size()) + i + 1
  }
  // Only the last of them is paired without a choice.
  claim every pairing in @matches {
    (pairing.choice is none) == (pairing.favorite == halves.top_half(@ranking.size()))
  }
  // They choose from the bottom half, and nobody is chosen twice.
  claim every pairing in @matches {
    halves.top_half(@ranking.size()) < pairing.underdog <= @ranking.size()
  }
  // allow(slow-guard): a round has at most 64 matches.
  claim every i, first in @matches {
    every j, second in @matches { i == j or first.underdog != second.underdog }
  }

pub Round is store.Row

pub fn Round.new(ranking: Ranking) -> Round {
  proved require ranking.size() >= 2

  var round = Round { ranking, matches: [] }
  round.pair_last_two()
  round
}

pub fn Round.top_half(self) -> Int { halves.top_half(@ranking.size()) }
pub fn Round.bye_count(self) -> Int { halves.bye_count(@ranking.size()) }

fn Round.next_favorite(self) -> Int { @bye_count() + @matches.size + 1 }

// The rank whose turn it is to choose, or none once everyone has an opponent.
pub fn Round.turn(self) -> Int? {
  claim (result is none) == (@ranking.size() - @bye_count() - 2 * @matches.size <= 2)

  if @next_favorite() < @top_half() { @next_favorite() } else { none }
}

// Those who will choose after the player whose turn it is.
pub fn Round.later_choosers(self) -> [Player] {
  rank = @turn() else return []
  @ranking.players[rank..@top_half() - 1]
}

pub fn Round.bottom_half(self) -> [Player] { @ranking.players[@top_half()..] }

pub fn Round.is_available(self, rank: Int) -> Bool {
  @top_half() < rank <= @ranking.size() and @matches.all(pairing => pairing.underdog != rank)
}

// Gives `opponent` to the player whose turn it is.
pub fn Round.choose(edit self, opponent: Player, choice: Choice) {
  spec is_fair = (old self).turn() is not none
    and (old @ranking).rank_of(opponent) is some(rank)
    and (old self).is_available(rank)
  claim succeeds == is_fair
  claim if succeeds {
    @ranking.holder(@matches[old @matches.size].underdog) == opponent
  }

  claim every i, pairing in old @matches { @matches[i] == pairing }

  favorite = @turn() else fail calls.invalid("Everyone in this round has an opponent.")
  underdog = @ranking.rank_of(opponent) else fail calls.invalid("That player isn't in this round.")
  if underdog <= @top_half() { fail calls.invalid("Choose someone from the bottom half.") }
  if not @is_available(underdog) { fail calls.invalid("That player has already been chosen.") }
  @matches.push(Match { favorite, underdog, choice })
  @pair_last_two()
}

// The last of the top half has only one player to choose from, so nobody waits for them to say so.
fn Round.pair_last_two(edit self) {
  favorite = @next_favorite()
  if favorite == @top_half() {
    @matches.push(Match { favorite, underdog: @first_available(), choice: none })
  }
}

fn Round.first_available(self) -> Int {
  claim @is_available(result)

  for rank in 1..=@ranking.size() {
    if @is_available(rank) { return rank }
  }

  panic("there's an underdog for each favorite")
}

pub fn Round.lowest_available(self) -> Player {
  claim @ranking.rank_of(result) is some(rank)
    and @is_available(rank)
    and every lower in rank + 1..=@ranking.size() { not @is_available(lower) }

  for rank in reverse 1..=@ranking.size() {
    if @is_available(rank) { return @ranking.holder(rank) }
  }

  panic("a turn has someone to choose")
}

pub fn Round.set_outcome(edit self, index: Int, outcome: Outcome) {
  @matches[index].outcome = outcome
}

// Confirms the undisputed report of each of these matches, just as it was made.
pub fn Round.confirm_reports(edit self, indexes: [Int]) {
  claim identical(@ranking, old @ranking) and @matches.size == old @matches.size
  claim every index, pairing in old @matches {
    if indexes.has(index) and pairing.outcome is :reported(report) {
      @matches[index] == Match { ..pairing, outcome: :confirmed(report) }
    } else {
      @matches[index] == pairing
    }
  }

  @matches = List.filled_by(@matches.size, index => {
    pairing = @matches[index]
    if indexes.has(index) and pairing.outcome is :reported(report) {
      Match { ..pairing, outcome: :confirmed(report) }
    } else {
      pairing
    }
  })
}

// Whether nobody has chosen or reported anything.
pub fn Round.is_untouched(self) -> Bool {
  @matches.all(pairing => pairing.choice is none and pairing.outcome is :unplayed)
}

// Only the latest choice can be taken back. The last two players may have been paired because of
// it, so their match has to be unplayed too.
pub fn Round.can_take_back(self, index: Int) -> Bool {
  0 <= index < @matches.size and every later in index..@matches.size {
    @matches[later].outcome is :unplayed
      and (@matches[later].choice is not none) == (later == index)
  }
}

pub fn Round.take_back(edit self, index: Int) {
  proved require @can_take_back(index)

  @matches.truncate(index)
}

// Whether every match has been made, and every result is confirmed.
pub fn Round.is_settled(self) -> Bool {
  @matches.size == halves.match_count(@ranking.size())
    and @matches.all(pairing => pairing.outcome is :confirmed(_))
}

// Who holds a rank of the top half once the round is over.
fn Round.heir(self, rank: Int) -> Player {
  if rank <= @bye_count() { return @ranking.holder(rank) }
  pairing = @matches[rank - @bye_count() - 1]
  @ranking.holder(if pairing.is_upset() { pairing.underdog } else { rank })
}

pub fn Round.survivors(self) -> Ranking {
  proved require @is_settled()
  claim @leads_to(result)

  Ranking(List.filled_by(@top_half(), index => @heir(index + 1)))
}

// A bye keeps its rank, each winner keeps the better of the two, and nobody else goes on.
pub fn Round.leads_to(self, next: Ranking) -> Bool {
  next.size() == @bye_count() + @matches.size
    and (every rank in 1..=@bye_count() { next.holder(rank) == @ranking.holder(rank) })
    and @matches.all(pairing => {
      pairing.outcome is :confirmed(report)
        and next.holder(min(pairing.favorite, pairing.underdog)) == @player(pairing, report.winner)
    })
}

pub fn Round.player(self, pairing: Match, side: Side) -> Player {
  @ranking.holder(if side is :favorite { pairing.favorite } else { pairing.underdog })
}

// This is none unless they play in that match.
pub fn Round.side_of(self, pairing: Match, player: Player) -> Side? {
  if @player(pairing, :favorite) == player { return :favorite }
  if @player(pairing, :underdog) == player { :underdog } else { none }
}

pub fn Round.has_guest(self, pairing: Match) -> Bool {
  @player(pairing, :favorite) is :guest(_) or @player(pairing, :underdog) is :guest(_)
}

// What would hurt a player most, said without the rule above.
pub proof fn winners_go_on_and_losers_are_out(round: Round, index: Size) {
  require round.is_settled() and index < round.matches.size

  spec pairing = round.matches[index]
  spec winner = if pairing.is_upset() { pairing.underdog } else { pairing.favorite }
  spec loser = if pairing.is_upset() { pairing.favorite } else { pairing.underdog }
  claim round.survivors().rank_of(round.ranking.holder(winner)) is some(rank) and rank <= winner
  claim round.survivors().rank_of(round.ranking.holder(loser)) is none
}

pub proof fn nobody_goes_out_without_playing(round: Round, rank: Int) {
  require round.is_settled() and 1 <= rank <= round.ranking.size()
  require round.matches.all(pairing => pairing.favorite != rank and pairing.underdog != rank)
  claim round.survivors().rank_of(round.ranking.holder(rank)) == rank

  // There are as many matches as underdogs, and none is chosen twice, so they all play.
  proof pigeonhole_in_range(
    round.matches,
    pairing => pairing.underdog,
    round.top_half() + 1,
    round.ranking.size() + 1,
  )
}

// Whether the player is in this round, and no result says that they lost.
pub spec fn Round.is_unbeaten(self, player: Player) -> Bool {
  @ranking.players.has(player) and every pairing in @matches {
    if pairing.outcome is :confirmed(report) {
      @player(pairing, if report.winner is :favorite { :underdog } else { :favorite }) != player
    }
  }
}

pub proof fn survivors_are_unbeaten(round: Round, next: Ranking, rank: Int) {
  require round.is_settled() and round.leads_to(next) and 1 <= rank <= next.size()
  claim round.is_unbeaten(next.holder(rank))

  prove next.holder(rank) == round.heir(rank)
}
