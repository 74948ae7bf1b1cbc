// The store's rules for creating, editing, handing over and deleting a tournament, and for its
// ranking.
import server/saved_state { Tx }
import ../../share/players { Player }
import ../roles { Role }
import ../state { State }
import ../tournament { Tournament }
import ./lookups { all_edits }

pub fn keep(before: State, after: State, edit tx: Tx) {
  is_admin = tx.role >= Role.admin.rank()

  var kept = tx.keeps_rule(
    "only the organizer creates, starts, edits or deletes",
    after.tournaments.all_changes(
      before.tournaments,
      (_, was, now) => only_organizer_edits(was, now, tx.user_id),
    ),
  )
  proved require kept

  kept = tx.keeps_rule(
    "a new tournament has no entrants",
    after.tournaments.all_changes(before.tournaments, (_, was, now) => begins_empty(was, now)),
  )
  proved require kept

  kept = tx.keeps_rule(
    "only the organizer or an admin hands it over",
    all_edits(before, after, (was, now) => is_handed_over_fairly(was, now, tx.user_id, is_admin)),
  )
  proved require kept

  kept = tx.keeps_rule(
    "only the organizer ranks the entrants",
    all_edits(before, after, (was, now) => only_organizer_ranks(was, now, tx.user_id)),
  )
  proved require kept
}

// A tournament is none before it's created, and after it's deleted.
fn only_organizer_edits(was: Tournament?, now: Tournament?, user_id: Str) -> Bool {
  previous = was else return now?.organizer_id == user_id
  if previous.organizer_id == user_id { return true }
  current = now else return false
  current.details == previous.details
    and current.time_limit == previous.time_limit
    and current.has_started() == previous.has_started()
}

// Most rules are about edits, and wouldn't see what a tournament was created with.
fn begins_empty(was: Tournament?, now: Tournament?) -> Bool {
  was is not none or now?.entrants().size() == 0
}

fn is_handed_over_fairly(was: Tournament, now: Tournament, user_id: Str, is_admin: Bool) -> Bool {
  now.organizer_id == was.organizer_id or was.organizer_id == user_id or is_admin
}

// Anyone else can only add themselves at the bottom, or leave. After the start, not even the
// organizer can change the entrants.
fn only_organizer_ranks(was: Tournament, now: Tournament, user_id: Str) -> Bool {
  (before, after, user) = (was.entrants().players, now.entrants().players, Player.member(user_id))
  if was.has_started() or now.has_started() { return after == before }
  was.organizer_id == user_id
    or after == before
    or after == before + [user]
    or after == before.filter(player => player != user)
}
