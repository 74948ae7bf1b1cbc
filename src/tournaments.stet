// Creating tournaments, and looking at them.
import server/backend { Tx, User }
import ./access
import ./account
import ./state { State }
import ./tournament { Tournament }

pub type Details = tournament.Details

pub data Summary { key id: Text, title: Text, organizer: Text }

export query list(user: User, db: State) -> List<Summary> {
  access.tournaments(db, user).map(((id, saved)) => Summary {
    id,
    title: saved.details.title,
    organizer: account.name_of(db, saved.organizer_id),
  })
}

// Whoever creates a tournament is its organizer. Returns its id.
export mutation create(edit db: State, edit tx: Tx, details: Details) -> Text {
  id = tx.new_id()
  db.tournaments.insert(id, Tournament { organizer_id: tx.user_id, details })
  id
}
