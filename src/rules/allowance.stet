// The store's rules for what one member may add in a day, which is counted from the timeline.
import server/saved_state { Tx }
import ../state { MemberDay, State, member_day, most_daily_changes, most_daily_tournaments }

pub fn keep(before: State, after: State, edit tx: Tx) {
  today = member_day(tx.user_id, tx.now)

  var kept = tx.keeps_rule(
    "a member makes only so many changes a day",
    has_changes_left(before, after, today),
  )
  proved require kept

  kept = tx.keeps_rule(
    "a member creates only so many tournaments a day",
    has_tournaments_left(before, after, today),
  )
  proved require kept
}

fn has_changes_left(before: State, after: State, today: MemberDay) -> Bool {
  after.events.all_changes(before.events, (_, _, now) => {
    event = now else return true
    event.is_automatic or after.events.count_by(it => it.changes, today) <= most_daily_changes
  })
}

// A new tournament has to be counted, too.
fn has_tournaments_left(before: State, after: State, today: MemberDay) -> Bool {
  after.tournaments.all_changes(before.tournaments, (_, was, _) => {
    created = after.events.count_by(it => it.creations, today)
    was is not none
      or before.events.count_by(it => it.creations, today) < created <= most_daily_tournaments
  })
}
