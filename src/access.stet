// Who may see and do what. Queries and mutations get their rows from these functions, and don't
// test the user themselves.
import server/backend { User }
import ./state { State }
import ./tournament { Tournament }

// Every member may see every tournament. Each comes with its id, and the newest is first.
pub fn tournaments(db: State, _user: User) -> List<(Text, Tournament)> {
  db.tournaments.all().reversed().map(row => (row.key(), row.value()))
}
