// Who did what in a tournament. The diagram only shows how things stand, so this is where everyone
// can see what the organizer has overruled or undone.
import calls
import server/backend { Tx, User }
import ./access
import ./account
import ./state { Event, State, creation, member_day, most_daily_changes, most_daily_tournaments }

// `actor` is the name that they had then, and `new_name` is theirs now, if that's different.
pub data Entry { key id: Text, at: Moment, actor: Text, new_name: Text?, deed: Text }

// `next` is what to pass as `before` for the older entries, if there are any.
pub data EntryPage { entries: List<Entry>, next: Text? }

const page_size = 50

export query page(user: User, db: State, id: Text, before: Text?) -> EntryPage {
  _ = access.for_reader(db, user, id)
  found = db.events.all()
    .under(id)
    .reversed()
    .page(before else "", page_size, (key, event) => entry(db, key.1, event))

  EntryPage { entries: found.items, next: found.next }
}

fn entry(db: State, id: Str, event: Event) -> Entry {
  name_now = account.name_of(db, event.actor_id)
  actor = event.actor_name else name_now
  new_name: Text? = if name_now == actor { none } else { name_now }
  Entry { id, at: event.at, actor, new_name, deed: event.deed }
}

// `deed` follows the user's name, as in "started the tournament". This refuses the whole change if
// it takes the user over their allowance for the day.
pub fn add(edit db: State, edit tx: Tx, id: Str, deed: Str) {
  event = Event { at: tx.now, actor_id: tx.user_id, actor_name: db.names.get(tx.user_id), deed }
  db.events.insert((id, tx.new_id()), event)
  today = member_day(tx.user_id, tx.now)
  if db.events.count_by(it => it.changes, today) > most_daily_changes {
    fail calls.invalid("You can make {most_daily_changes.with_commas()} changes a day. {try_later}")
  }

  if deed == creation and db.events.count_by(it => it.creations, today) > most_daily_tournaments {
    fail calls.invalid("You can create {most_daily_tournaments} tournaments a day. {try_later}")
  }
}

// For a choice that's made in someone's name. It's no part of their allowance.
pub fn add_automatic(edit db: State, edit tx: Tx, id: Str, actor_id: Str, deed: Str) {
  event = Event {
    at: tx.now,
    actor_id,
    actor_name: db.names.get(actor_id),
    deed,
    is_automatic: true,
  }

  db.events.insert((id, tx.new_id()), event)
}

const try_later = "Try again after midnight UTC."
