// Turns a saved tournament into what one member is shown.
import server/backend { User }
import ../share/halves
import ../share/overview { MatchView, Overview, RoundView, Seat }
import ../share/players { Player }
import ../share/results { Place }
import ./access
import ./account
import ./ranking { Ranking }
import ./round { Match, Round }
import ./state { State }
import ./tournament { Tournament }

pub fn name_of(db: State, player: Player) -> Text {
  match player {
    :member(id) => account.name_of(db, id)
    :guest(name) => name
  }
}

pub fn overview(db: State, user: User, id: Str, saved: Tournament) -> Overview {
  turn = saved.turn()
  Overview {
    id,
    details: saved.details,
    organizer: account.name_of(db, saved.organizer_id),
    is_organizer: access.is_organizer(user.id, saved),
    entrants: seats(db, user, saved.entrants()),
    rounds: rounds(db, user, saved),
    turn,
    may_choose: turn is some(now) and access.may_choose_for(user.id, saved, now.chooser),
    may_remark: turn is some(now) and access.may_quote(user.id, now.chooser),
  }
}

fn seats(db: State, user: User, ranking: Ranking) -> List<Seat> {
  List.filled_by(ranking.size(), index => {
    player = ranking.players[index]
    Seat { player, name: name_of(db, player), rank: index + 1, is_me: player == :member(user.id) }
  })
}

fn rounds(db: State, user: User, saved: Tournament) -> List<RoundView> {
  :started(bracket) = saved.stage else return []
  List.filled_by(
    bracket.rounds.size,
    number => round_view(db, user, bracket.rounds[number], number),
  )
}

fn round_view(db: State, user: User, round: Round, number: Int) -> RoundView {
  in_round = seats(db, user, round.ranking)
  matches = List.filled_by(round.matches.size, index => {
    match_view(db, in_round, round.matches[index], Place { round: number, index })
  })

  RoundView {
    name: halves.round_name(round.ranking.size()),
    seats: in_round,
    byes: round.bye_count(),
    top_half: round.top_half(),
    matches,
  }
}

fn match_view(db: State, in_round: [Seat], pairing: Match, place: Place) -> MatchView {
  favorite = in_round[pairing.favorite - 1]
  MatchView {
    place,
    favorite,
    underdog: in_round[pairing.underdog - 1],
    was_chosen: pairing.choice is not none,
    chosen_by_proxy: proxy(db, pairing, favorite.player),
    remark: (pairing.choice?.remark else "").trim(),
  }
}

fn proxy(db: State, pairing: Match, favorite: Player) -> Text? {
  choice = try pairing.choice
  if favorite is :member(id) and id != choice.made_by {
    account.name_of(db, choice.made_by)
  } else {
    none
  }
}
