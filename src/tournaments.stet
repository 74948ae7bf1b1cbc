// Creating tournaments, and looking at them.
import server/backend { Tx, User }
import ../share/overview { Details, Overview }
import ./access
import ./account
import ./showing
import ./state { State }
import ./tournament { Tournament }

pub data Summary { key id: Text, title: Text, organizer: Text }

export query list(user: User, db: State) -> List<Summary> {
  access.tournaments(db, user).map(((id, saved)) => Summary {
    id,
    title: saved.details.title,
    organizer: account.name_of(db, saved.organizer_id),
  })
}

export query overview(user: User, db: State, id: Text) -> Overview {
  showing.overview(db, user.id, id, access.for_reader(db, user, id))
}

// Whoever creates a tournament is its organizer. Returns its id.
export mutation create(edit db: State, edit tx: Tx, details: Details) -> Text {
  id = tx.new_id()
  db.tournaments.insert(id, Tournament { organizer_id: tx.user_id, details })
  id
}
