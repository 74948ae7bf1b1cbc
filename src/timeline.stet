// Who did what in a tournament. The diagram only shows how things stand, so this is where everyone
// can see what the organizer has overruled or undone.
import server/backend { Tx, User }
import ./access
import ./account
import ./state { Event, State }

pub data Entry { key id: Text, at: Moment, actor: Text, deed: Text }

// `next` is what to pass as `before` for the older entries, if there are any.
pub data EntryPage { entries: List<Entry>, next: Text? }

const page_size = 50

export query page(user: User, db: State, id: Text, before: Text?) -> EntryPage {
  _ = access.for_reader(db, user, id)
  found = db.events.all()
    .under(id)
    .reversed()
    .page(before else "", page_size, (key, event) => Entry {
      id: key.1,
      at: event.at,
      actor: account.name_of(db, event.actor_id),
      deed: event.deed,
    })

  EntryPage { entries: found.items, next: found.next }
}

// `deed` follows the user's name, as in "started the tournament".
pub fn add(edit db: State, edit tx: Tx, id: Str, deed: Str) {
  db.events.insert((id, tx.new_id()), Event { at: tx.now, actor_id: tx.user_id, deed })
}
