// Lays the rounds so far out as a tree. Nobody knows who will meet until they've been chosen, so
// this works back from the latest round, and puts each box beside those that its players came
// from. The lines then never cross, and each choice pulls two branches together.
import ./overview { MatchView, RoundView, Seat }

pub const row_height = 28
pub const caption_height = 20
const match_height = 2 * row_height + caption_height

// Two single rows take as much room as a match, so the match that follows two byes fits beside
// them.
const row_room = 44

// Someone who is `unpaired` has yet to choose, or to be chosen.
pub type Content = bye(Seat) | unpaired(Seat) | paired(MatchView)

pub fn Content.seats(self) -> List<Seat> {
  match self {
    :bye(seat) | :unpaired(seat) => [seat]
    :paired(shown) => [shown.fixture.favorite, shown.fixture.underdog]
  }
}

// `rank` is the best rank in the box. `middle` is measured down from the top of the tree.
pub data Node { round: Int, rank: Int, middle: Int, content: Content }

pub fn Node.height(self) -> Int {
  if @content is :paired(_) { match_height } else { row_height }
}

pub fn Node.top(self) -> Int { @middle - @height() / 2 }

// The middle of a player's row.
fn Node.level_of(self, seat: Seat) -> Int {
  offset = (@height() - row_height) / 2
  if seat.rank == @rank { @middle - offset } else { @middle + offset }
}

// A player's way out of `round` and into the next column.
pub data Link { round: Int, seat: Seat, from: Int, to: Int, is_upset: Bool }

// The link for whoever came out of this box, if that's been decided.
fn Node.link_to(self, level: Int) -> Link? {
  seat = match @content {
    :bye(resting) => copy resting
    :paired(shown) => try shown.fixture.winner()
    :unpaired(_) => return none
  }

  Link { round: @round, seat, from: @level_of(seat), to: level, is_upset: seat.rank != @rank }
}

pub data Tree { nodes: List<Node> = [], links: List<Link> = [], height: Int = 0 }

pub fn Tree.new(rounds: [RoundView]) -> Tree {
  var tree = Tree {}
  latest = rounds.last() else return tree
  for seat in latest.seats[..latest.top_half] + latest.available() {
    root = tree.grow(rounds, rounds.size - 1, seat.rank)
    is_final = latest.top_half == 1
    if is_final and root.link_to(root.middle) is some(link) { tree.links.push(link) }
  }

  tree
}

// Adds the box for a rank, and all that led to it. A winner keeps the best rank in their box, so
// the player who holds a rank came from the previous round's box for that same rank.
fn Tree.grow(edit self, rounds: [RoundView], round: Int, rank: Int) -> Node {
  content = content_for(rounds[round], rank)
  seats = content.seats()
  var sources = List<Node>()
  if round > 0 {
    for seat in seats { sources.push(@grow(rounds, round - 1, seat.rank)) }
  }

  middle = if sources.is_empty() {
    @make_room(seats.size)
  } else {
    sources.sum(source => source.middle) / sources.size
  }

  node = Node { round, rank, middle, content }
  for index, source in sources {
    if source.link_to(node.level_of(seats[index])) is some(link) { @links.push(link) }
  }

  @nodes.push(node)
  node
}

// Lengthens the tree by some rows, and returns their middle.
fn Tree.make_room(edit self, rows: Int) -> Int {
  @height += rows * row_room
  @height - rows * row_room / 2
}

fn content_for(round: RoundView, rank: Int) -> Content {
  seat = round.seats[rank - 1]
  if rank <= round.byes { return :bye(seat) }
  if round.match_of(seat.player) is some(shown) { :paired(shown) } else { :unpaired(seat) }
}
