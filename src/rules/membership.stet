// The store's rules for joining the club, members' names, and removing an invitation.
import server/saved_state { Tx }
import ../roles { Role }
import ../spelling
import ../state { State }
import ../tournament { Tournament }

pub fn keep(before: State, after: State, edit tx: Tx) {
  (is_staff, is_admin) = (tx.role >= Role.staff.rank(), tx.role >= Role.admin.rank())

  var kept = tx.keeps_rule(
    "only staff can set someone else's name",
    sets_only_own_name(before, after, tx.user_id) or is_staff,
  )
  proved require kept

  kept = tx.keeps_rule("nobody is given another member's name", new_names_are_unique(before, after))
  proved require kept

  kept = tx.keeps_rule(
    "only an admin closes or opens joining",
    after.is_joining_open == before.is_joining_open or is_admin,
  )
  proved require kept

  kept = tx.keeps_rule(
    "while joining is closed, only staff add a member",
    before.is_joining_open or adds_nobody(before, after) or is_staff,
  )
  proved require kept

  kept =
    tx.keeps_rule("no entrant or organizer is removed from the club", strands_nobody(before, after))
  proved require kept
}

fn sets_only_own_name(before: State, after: State, user_id: Str) -> Bool {
  after.names.all_changes(before.names, (member_id, _, _) => member_id == user_id)
}

fn new_names_are_unique(before: State, after: State) -> Bool {
  after.names.all_changes(before.names, (_, _, now) => {
    after.names.count_by(it => it.spelled, spelling.key(now else return true)) <= 1
  })
}

// Each account gets its name in the change that adds it. ADMIN_EMAIL's counts as the admin's own.
fn adds_nobody(before: State, after: State) -> Bool {
  after.names.all_changes(before.names, (_, was, _) => was is not none)
}

// Deleting an invitation removes its name in the same change.
fn strands_nobody(before: State, after: State) -> Bool {
  after.names.all_changes(before.names, (member_id, _, now) => {
    now is not none or after.tournaments.all().values().all(it => has_no_part_in(it, member_id))
  })
}

fn has_no_part_in(tournament: Tournament, member_id: Str) -> Bool {
  tournament.organizer_id != member_id and not tournament.entrants().players.has(:member(member_id))
}
