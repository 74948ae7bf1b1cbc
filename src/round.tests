import ./ranking { letters_of, ranking_of }

pub const plain_choice = Choice { made_by: "ann", remark: "" }

pub fn win_for(winner: Side) -> Report { Report { winner, score: "", reported_by: "ann" } }

// Unlike `Round.new`, this doesn't pair the last two.
pub fn with_no_matches(ranking: Ranking) -> Round { Round { ranking, matches: [] } }

fn pairs(round: Round) -> List<(Int, Int)> {
  round.matches.map(pairing => (pairing.favorite, pairing.underdog))
}

test "the top half choose in order after the byes, and the last gets whoever is left" {
  var round = Round(ranking_of("ABCDEFG"))
  expect round.turn() == 2
  round.choose(:guest("G"), plain_choice)
  expect round.turn() == 3
  round.choose(:guest("E"), plain_choice)
  expect round.turn() is none and pairs(round) == [(2, 7), (3, 5), (4, 6)]
  expect round.matches[2].choice is none
  expect round.choose(:guest("F"), plain_choice) fails e and e.message.starts_with("Everyone")
}

test "only someone in the bottom half who hasn't been chosen can be" {
  var round = Round(ranking_of("ABCDEFGH"))
  round.choose(:guest("H"), plain_choice)
  expect round.choose(:guest("H"), plain_choice) fails e
    and e.message.contains("already been chosen")
  expect round.choose(:guest(each("B", "D")), plain_choice) fails e
    and e.message.contains("bottom half")
  expect round.choose(:guest("Z"), plain_choice) fails e
    and e.message.contains("isn't in this round")
}

test "a round with one match needs no choosing" {
  expect pairs(Round(ranking_of("AB"))) == [(1, 2)]
  expect pairs(Round(ranking_of("ABC"))) == [(2, 3)]
}

test "an underdog who wins takes over the favorite's rank" {
  var round = Round(ranking_of("ABCDEF"))
  expect not round.is_settled()
  round.choose(:guest("F"), plain_choice)
  round.set_outcome(0, :confirmed(win_for(:underdog)))
  round.set_outcome(
    1,
    each(Outcome.reported(win_for(:favorite)), Outcome.disputed(win_for(:favorite))),
  )
  expect not round.is_settled()
  round.set_outcome(1, :confirmed(win_for(:favorite)))
  expect round.is_settled() and letters_of(round.survivors()) == "ABFD"
}
