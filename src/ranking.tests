// Each letter is a guest, as in "ABC".
pub fn ranking_of(letters: Str) -> Ranking {
  var ranking = Ranking()
  for letter in letters.chars { ranking.add(:guest("{letter}")) }
  ranking
}

pub fn letters_of(ranking: Ranking) -> Text {
  ranking.players.map(player => if player is :guest(name) { copy name } else { "?" }).join("")
}

fn moved(player: Str, next: Player?) -> Text {
  var ranking = ranking_of("ABCD")
  ranking.move(:guest(player), next)
  letters_of(ranking)
}

test "a player moves up, down or to the bottom, and the others keep their order" {
  expect moved("D", :guest("A")) == "DABC"
  expect moved("A", :guest("D")) == "BCAD"
  expect moved("B", none) == "ACDB"
  expect moved("B", :guest(each("B", "C"))) == "ABCD"
}

test "a move is refused if either player has left" {
  expect moved("Z", none) fails _
  expect moved("A", :guest("Z")) fails _
}

test "those below a player who leaves move up" {
  var ranking = ranking_of("ABC")
  ranking.remove(:guest("A"))
  expect ranking.rank_of(:guest("C")) == 2 and ranking.rank_of(:guest("A")) is none
}

test "nobody enters twice, or once there are 128 entrants" {
  expect ranking_of("ABA") fails e and e.message == "That player has already entered."
  var ranking = Ranking()
  for number in 1..=128 { ranking.add(:guest("{number}")) }
  expect ranking.add(:guest("129")) fails e and e.message.contains("is full")
}
