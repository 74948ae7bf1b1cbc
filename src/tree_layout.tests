// Tests share/tree.stet on real brackets, which only the server can make.
import ../share/overview { Details, Overview }
import ../share/tree { Tree }
import ./access { Actor }
import ./bracket { Bracket, played_out, settle }
import ./ranking { ranking_of }
import ./round { plain_choice }
import ./showing
import ./state { empty_state }
import ./tournament { Tournament }

pub fn overview_of(bracket: Bracket) -> Overview {
  details = Details { title: "Cup", description: "" }
  saved = Tournament { organizer_id: "ann", details, stage: :started(bracket) }
  showing.overview(empty_state(), Actor { id: "ann", role: 0 }, "cup", saved)
}

// A round's boxes from top to bottom, each as its players' letters.
fn column(bracket: Bracket, round: Int) -> Text {
  nodes = Tree(overview_of(bracket).rounds).nodes.filter(node => node.round == round)
  boxes = nodes.sorted_by(node => node.middle).map(node => node.content.seats())
  boxes.map(seats => seats.map(seat => seat.name).join("")).join(" ")
}

test "a choice pulls the two players' branches together" {
  var bracket = Bracket(ranking_of("ABCDEF"))
  expect column(bracket, 0) == "A B C D E F"
  bracket.choose(:guest("F"), plain_choice)
  settle(edit bracket, 0, :underdog)
  settle(edit bracket, 1, :favorite)
  expect column(bracket, 0) == "A B CF DE" and column(bracket, 1) == "A B F D"
  bracket.choose(:guest("D"), plain_choice)
  expect column(bracket, 0) == "A DE B CF" and column(bracket, 1) == "AD BF"
}

test "a line runs from the winner's row to their row in the next round" {
  var bracket = Bracket(ranking_of("ABC"))
  settle(edit bracket, 0, :underdog)
  links = Tree(overview_of(bracket).rounds).links

  // The bye's middle is at 22, the semifinal's at 88 and the final's at 55. A row is 24 from that.
  expect links.map(it => "{it.seat.name} {it.from} {it.to} {it.is_upset}")
    == ["A 22 31 false", "C 112 79 true"]
}

test "no boxes overlap and no lines cross, in a tournament of any size" {
  size = each(2..=128)
  tree = Tree(overview_of(played_out(size, u64(size))).rounds)
  expect tree.nodes.count(node => node.content is :paired(_)) == size - 1
  for round in 0..7 {
    var floor = 0
    for node in tree.nodes.filter(it => it.round == round).sorted_by(it => it.middle) {
      expect node.top() > floor
      floor = node.top() + node.height()
    }

    expect floor < tree.height
    links = tree.links.filter(link => link.round == round)
    expect links.sorted_by(link => link.from) == links.sorted_by(link => link.to)
  }
}
