// Turns a saved tournament into what one member is shown.
import server/backend { User }
import ../share/overview { Overview, Seat }
import ../share/players { Player }
import ./access
import ./account
import ./ranking { Ranking }
import ./state { State }
import ./tournament { Tournament }

pub fn name_of(db: State, player: Player) -> Text {
  match player {
    :member(id) => account.name_of(db, id)
    :guest(name) => name
  }
}

pub fn overview(db: State, user: User, id: Str, saved: Tournament) -> Overview {
  Overview {
    id,
    details: saved.details,
    organizer: account.name_of(db, saved.organizer_id),
    my_id: user.id,
    is_organizer: access.is_organizer(user.id, saved),
    entrants: seats(db, user, saved.entrants),
  }
}

fn seats(db: State, user: User, ranking: Ranking) -> List<Seat> {
  List.filled_by(ranking.size(), index => {
    player = ranking.players[index]
    Seat { player, name: name_of(db, player), rank: index + 1, is_me: player == :member(user.id) }
  })
}
