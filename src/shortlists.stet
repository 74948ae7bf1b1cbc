// A member's secret list of whom they'd choose in this round, in order of preference.
import calls { Edit }
import server/backend { Tx, User }
import ../share/players { Player }
import ./access { Actor }
import ./state { State }

// `enough` names that are available are sure to outlast the choices before the member's own.
pub data Shortlist { round: Int, players: List<Player>, enough: Int }

// This is none unless the user's turn to choose is still to come.
export query own(user: User, db: State, id: Text) -> Shortlist? {
  tournament = access.for_reader(db, user, id)
  turn = try tournament.turn()
  Shortlist {
    round: turn.round,
    players: access.own_shortlist(db, user, id, turn.round),
    enough: (try access.turns_to_wait(Actor.of(user), tournament)) + 1,
  }
}

// An empty list removes it. This leaves the tournament and its timeline alone, so nobody can tell.
export mutation save(
  user: User,
  edit db: State,
  edit tx: Tx,
  id: Text,
  round: Int,
  change: Edit<List<Player>>,
) -> List<Player> {
  tournament = access.for_shortlisting(db, tx, id)
  if tournament.turn()?.round != round {
    fail calls.invalid("The round has changed, so that shortlist wasn't saved.")
  }

  players = change.over(access.own_shortlist(db, user, id, round))
  bottom_half = tournament.rounds()[round].bottom_half()
  if not players.all(player => bottom_half.has(player)) {
    fail calls.invalid("List only players from the bottom half.")
  }

  if Set.of(players).size < players.size { fail calls.invalid("List each player only once.") }
  db.set_shortlist((id, round, tx.user_id), players)
  players
}
