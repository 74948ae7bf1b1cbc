// The store's rules for the timeline, whose entries are saved as events.
import server/saved_state { Tx }
import ../round { Choice }
import ../state { State }
import ../tournament { Tournament }
import ./lookups { choice_at, next_place }

pub fn keep(before: State, after: State, edit tx: Tx) {
  var kept = tx.keeps_rule(
    "the timeline isn't forged or rewritten",
    is_true_record(before, after, tx.user_id, tx.now),
  )
  proved require kept

  kept =
    tx.keeps_rule("an entry has the name that it was made under", entries_are_named(before, after))
  proved require kept

  kept = tx.keeps_rule("every change is in the timeline", changes_are_recorded(before, after))
  proved require kept

  kept =
    tx.keeps_rule("an entry is only added with a change", entries_come_with_changes(before, after))
  proved require kept

  kept =
    tx.keeps_rule("the timeline goes with its tournament", deleting_leaves_no_entry(before, after))
  proved require kept
}

// An entry is added with the time and who did it, and only goes when its tournament does.
fn is_true_record(before: State, after: State, user_id: Str, at: Moment) -> Bool {
  after.events.all_changes(before.events, (key, was, now) => {
    event = now else return not after.tournaments.has(key.0)
    tournament = after.tournaments.get(key.0) else return false
    is_signed = if event.is_automatic {
      previous = before.tournaments.get(key.0) else return false
      automatic_choice(previous, tournament)?.made_by == event.actor_id
    } else {
      event.actor_id == user_id
    }

    was is none and is_signed and event.at == at
  })
}

// The choice that ended the turn, if that was automatic.
fn automatic_choice(was: Tournament, now: Tournament) -> Choice? {
  (_, choice) = try choice_at(now, try next_place(was))
  if choice.means is :by_hand { none } else { choice }
}

fn entries_are_named(before: State, after: State) -> Bool {
  after.events.all_changes(before.events, (_, _, now) => {
    event = now else return true
    event.actor_name == after.names.get(event.actor_id)
  })
}

fn changes_are_recorded(before: State, after: State) -> Bool {
  after.tournaments.all_changes(before.tournaments, (id, _, now) => {
    now is none or after.events.count_under(id) > before.events.count_under(id)
  })
}

fn entries_come_with_changes(before: State, after: State) -> Bool {
  after.events.all_changes(before.events, (key, _, now) => {
    now is none or after.tournaments.get(key.0) != before.tournaments.get(key.0)
  })
}

fn deleting_leaves_no_entry(before: State, after: State) -> Bool {
  after.tournaments.all_changes(before.tournaments, (id, _, now) => {
    now is not none or after.events.count_under(id) == 0
  })
}
