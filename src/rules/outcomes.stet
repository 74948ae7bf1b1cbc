// The store's rules for reporting, confirming and disputing a result, and for erasing one's own.
import server/saved_state { Tx }
import ../../share/players { Player }
import ../../share/results { Place }
import ../roles { Role }
import ../round { Outcome }
import ../state { State }
import ../tournament { Tournament }
import ./lookups { all_edits, all_places, is_kept, opponent_of, outcome_at, players_at }

pub fn keep(before: State, after: State, edit tx: Tx) {
  is_admin = tx.role >= Role.admin.rank()

  var kept = tx.keeps_rule(
    "only its players or a referee change a result",
    all_edits(before, after, (was, now) => only_players_report(was, now, tx.user_id, is_admin)),
  )
  proved require kept

  kept = tx.keeps_rule(
    "nobody confirms their own report",
    all_edits(before, after, (was, now) => nobody_confirms_alone(was, now, tx.user_id)),
  )
  proved require kept

  kept = tx.keeps_rule(
    "nobody erases their own defeat",
    after.tournaments.all_changes(before.tournaments, (_, was, now) => {
      own_defeats_stand(was else return true, now, tx.user_id)
    }),
  )
  proved require kept

  kept = tx.keeps_rule(
    "nobody deletes their own unsettled result",
    after.tournaments.all_changes(before.tournaments, (_, was, now) => {
      now is not none or not has_unsettled_result(was else return true, tx.user_id)
    }),
  )
  proved require kept

  kept = tx.keeps_rule(
    "a player clears only a win, or their word against a guest",
    all_edits(before, after, (was, now) => own_results_are_cleared_fairly(was, now, tx.user_id)),
  )
  proved require kept

  kept = tx.keeps_rule(
    "nobody reports in another's name",
    all_edits(before, after, (was, now) => reports_are_signed(was, now, tx.user_id)),
  )
  proved require kept

  kept = tx.keeps_rule(
    "no player replaces an opponent's undisputed report",
    all_edits(before, after, (was, now) => opponents_reports_stand(was, now, tx.user_id)),
  )
  proved require kept

  kept = tx.keeps_rule(
    "a dispute lasts until it's confirmed or cleared",
    all_edits(before, after, disputes_last),
  )
  proved require kept
}

// ## Who has a say

// Besides a match's players and the organizer, an admin has a say if the organizer plays in it.
fn only_players_report(was: Tournament, now: Tournament, user_id: Str, is_admin: Bool) -> Bool {
  was.organizer_id == user_id or all_places(was, now, place => {
    (before, after) = (outcome_at(was, place), outcome_at(now, place))
    is_correction = before is :confirmed(_) or after is :unplayed
    if after == before { return true }
    if opponent_of(was, place, user_id) is not none { return not is_correction }
    is_admin and opponent_of(was, place, was.organizer_id) is not none
  })
}

// A player can only put their own name to a new report, and can only confirm one that someone else
// made. That goes for an organizer who plays too, unless their opponent is a guest.
pub fn nobody_confirms_alone(was: Tournament, now: Tournament, user_id: Str) -> Bool {
  all_places(was, now, place => {
    (before, after) = (outcome_at(was, place), outcome_at(now, place))
    opponent = opponent_of(now, place, user_id) else return true
    after == before
      or (opponent is :guest(_) and was.organizer_id == user_id)
      or is_fair_step(before, after, user_id)
  })
}

fn is_fair_step(before: Outcome, after: Outcome, user_id: Str) -> Bool {
  match after {
    :unplayed => true
    :reported(report) => report.reported_by == user_id
    :disputed(report) if before is :disputed(_) => report.reported_by == user_id
    :disputed(report) | :confirmed(report) =>
      before.report() == report and report.reported_by != user_id
  }
}

// ## Erasing one's own result

// A defeat outlasts anything that the loser does, which includes deleting the tournament.
pub fn own_defeats_stand(was: Tournament, now: Tournament?, user_id: Str) -> Bool {
  all_places(was, was, place => {
    loser_at(was, place) != Player.member(user_id)
      or is_own_word(was, place, user_id)
      or (now is some(current) and is_kept(was, current, place))
  })
}

// Whether the user's match against a member has a result that's yet to be confirmed.
fn has_unsettled_result(tournament: Tournament, user_id: Str) -> Bool {
  not all_places(tournament, tournament, place => {
    opponent_of(tournament, place, user_id) is not some(:member(_))
      or outcome_at(tournament, place) is :unplayed | :confirmed(_)
  })
}

// Whatever their role, a player clears only a confirmed win or their own report against a guest.
fn own_results_are_cleared_fairly(was: Tournament, now: Tournament, user_id: Str) -> Bool {
  all_places(was, now, place => {
    is_cleared = outcome_at(was, place) is not :unplayed and outcome_at(now, place) is :unplayed
    opponent = opponent_of(was, place, user_id) else return true
    not is_cleared or loser_at(was, place) == opponent or is_own_word(was, place, user_id)
  })
}

// Whether the user played a guest there, and made the report themselves.
fn is_own_word(tournament: Tournament, place: Place, user_id: Str) -> Bool {
  opponent_of(tournament, place, user_id) is some(:guest(_))
    and outcome_at(tournament, place).report()?.reported_by == user_id
}

// This is none until the result is confirmed.
fn loser_at(tournament: Tournament, place: Place) -> Player? {
  (favorite, underdog) = try players_at(tournament, place)
  :confirmed(report) = outcome_at(tournament, place) else return none
  if report.winner is :favorite { underdog } else { favorite }
}

// ## Other people's reports

// Someone else's report can only be confirmed or disputed, just as they made it.
fn reports_are_signed(was: Tournament, now: Tournament, user_id: Str) -> Bool {
  all_places(was, now, place => {
    (before, after) = (outcome_at(was, place), outcome_at(now, place))
    after == before or match after {
      :unplayed => true
      :reported(report) => report.reported_by == user_id
      :disputed(report) if before is :disputed(_) => report.reported_by == user_id
      :disputed(report) => before.report() == report
      :confirmed(report) => before.report() == report or report.reported_by == user_id
    }
  })
}

// Whatever a player does, their opponent's undisputed report is still there afterwards.
fn opponents_reports_stand(was: Tournament, now: Tournament, user_id: Str) -> Bool {
  all_places(was, now, place => {
    :reported(report) = outcome_at(was, place) else return true
    opponent_of(was, place, user_id) is not some(:member(_))
      or report.reported_by == user_id
      or outcome_at(now, place).report() == report
  })
}

fn disputes_last(was: Tournament, now: Tournament) -> Bool {
  all_places(was, now, place => {
    outcome_at(was, place) is not :disputed(_)
      or outcome_at(now, place) is :disputed(_) | :confirmed(_) | :unplayed
  })
}
