// Who may see and do what. Queries and mutations get their rows and their answers from these
// functions, and don't test the user themselves. Stet's server makes two tests of its own. It keeps
// all but staff from an export that takes `Staff`, and server/members compares ranks before it
// changes an account.
import calls
import server/backend { Staff, Tx, User }
import ../share/overview { Part }
import ../share/players { Player }
import ../share/results { Place }
import ./roles { Role }
import ./round { Match, Report, Round }
import ./state { State }
import ./tournament { Tournament }

// Who is asking. `role` is their rank. Where a rule of the store's depends on the answer, take
// it from `tx`, since that's whom the rule judges.
pub data Actor { id: Str, role: Int }

pub fn Actor.of(user: User) -> Actor { Actor { id: user.id, role: user.role } }
pub fn Actor.of_staff(staff: Staff) -> Actor { Actor { id: staff.id, role: staff.role } }
pub fn Actor.of_tx(tx: Tx) -> Actor { Actor { id: tx.user_id, role: tx.role } }

pub fn Actor.is_staff(self) -> Bool { @role >= Role.staff.rank() }
pub fn Actor.is_admin(self) -> Bool { @role >= Role.admin.rank() }

// ## Accounts

// Only an admin gives roles, and closes or opens joining.
pub fn check_is_admin(actor: Actor) {
  if not actor.is_admin() { fail calls.forbidden("You aren't allowed to do that.") }
}

pub fn check_may_invite(actor: Actor, role: Role) {
  if role is not :member { check_is_admin(actor) }
}

// Whether the People screen offers to change an account. It's server/members that refuses the rest.
pub fn may_change_account(actor: Actor, member_id: Str, member_role: Int) -> Bool {
  member_role < actor.role
    or (member_role == actor.role and actor.is_admin() and member_id != actor.id)
}

// ## Tournaments

// Every member may see every tournament. Each comes with its id, and the newest is first.
pub fn tournaments(db: State, _user: User) -> List<(Text, Tournament)> {
  db.tournaments.all().reversed().map(row => (row.key(), row.value()))
}

pub fn for_reader(db: State, _user: User, id: Str) -> Tournament { find(db, id) }

fn find(db: State, id: Str) -> Tournament {
  db.tournaments.get(id)
    else fail calls.not_found("There's no such tournament. It may have been deleted.")
}

pub fn is_organizer(actor: Actor, tournament: Tournament) -> Bool {
  tournament.organizer_id == actor.id
}

const only_the_organizer = "Only the organizer can do that."

pub fn for_organizer(db: State, tx: Tx, id: Str, refusal: Str = only_the_organizer) -> Tournament {
  tournament = find(db, id)
  if not is_organizer(Actor.of_tx(tx), tournament) { fail calls.forbidden(refusal) }
  tournament
}

// An admin can rescue a tournament whose organizer has left.
pub fn may_hand_over(actor: Actor, tournament: Tournament) -> Bool {
  is_organizer(actor, tournament) or actor.is_admin()
}

pub fn for_handover(db: State, tx: Tx, id: Str) -> Tournament {
  tournament = find(db, id)
  if not may_hand_over(Actor.of_tx(tx), tournament) {
    fail calls.forbidden("Only the organizer or an admin can do that.")
  }

  tournament
}

// A member may enter or withdraw themselves.
pub fn for_entry_of(db: State, tx: Tx, id: Str, player: Player) -> Tournament {
  if player == :member(tx.user_id) { find(db, id) } else { for_organizer(db, tx, id) }
}

// ## Choosing

pub fn may_choose_for(actor: Actor, tournament: Tournament, chooser: Player) -> Bool {
  chooser == :member(actor.id) or is_organizer(actor, tournament)
}

// A remark is shown as the chooser's own words, and a member can speak for themselves.
pub fn may_quote(actor: Actor, chooser: Player) -> Bool {
  chooser == :member(actor.id) or chooser is :guest(_)
}

pub fn for_chooser(db: State, tx: Tx, id: Str, chooser: Player, remark: Str) -> Tournament {
  tournament = find(db, id)
  actor = Actor.of_tx(tx)
  if not may_choose_for(actor, tournament, chooser) {
    fail calls.forbidden("It isn't your turn to choose.")
  }

  if not remark.is_empty() and not may_quote(actor, chooser) {
    fail calls.forbidden("You can choose for them, but only they can add a remark.")
  }

  tournament
}

// How many turns end before the user's begins. It's none unless theirs is still to come in this
// round.
pub fn turns_to_wait(actor: Actor, tournament: Tournament) -> Int? {
  round = try tournament.rounds().last()
  (try round.later_choosers().find(:member(actor.id))) + 1
}

pub fn for_shortlisting(db: State, tx: Tx, id: Str) -> Tournament {
  tournament = find(db, id)
  if turns_to_wait(Actor.of_tx(tx), tournament) is none {
    fail calls.forbidden("A shortlist is for a player whose turn to choose is still to come.")
  }

  tournament
}

pub fn own_shortlist(db: State, user: User, id: Str, round: Int) -> List<Player> {
  claim before State.shortlist(_, key) { key.2 == user.id }

  db.shortlist((id, round, user.id))
}

// ## Results

// The organizer is just a player in their own match, unless it's against a guest, who couldn't
// confirm it. Either way, an admin who isn't playing in that match referees it.
pub fn part_in(actor: Actor, tournament: Tournament, place: Place) -> Part {
  pairing = tournament.match_at(place) else return :spectator
  round = tournament.rounds()[place.round]
  part_for(
    organizes: is_organizer(actor, tournament),
    plays: round.side_of(pairing, :member(actor.id)) is not none,
    has_guest: round.has_guest(pairing),
    stands_in: actor.is_admin()
      and round.side_of(pairing, :member(tournament.organizer_id)) is not none,
  )
}

table part_for(organizes: Bool, plays: Bool, has_guest: Bool, stands_in: Bool) -> Part {
  true  | false | _    | _     => :referee
  true  | true  | true | _     => :referee
  _     | true  | _    | _     => :player
  false | false | _    | true  => :referee
  false | false | _    | false => :spectator
}

const not_your_match = "Only this match's players or the organizer can do that."

pub fn for_match(db: State, tx: Tx, id: Str, place: Place) -> Tournament {
  tournament = find(db, id)
  tournament.check_has_match(place)
  if part_in(Actor.of_tx(tx), tournament, place) is :spectator {
    fail calls.forbidden(not_your_match)
  }

  tournament
}

// The opponent's undisputed report, which a player has to answer before making their own.
pub fn report_in_the_way(actor: Actor, tournament: Tournament, place: Place) -> Report? {
  :reported(made) = (try tournament.match_at(place)).outcome else return none
  is_player = part_in(actor, tournament, place) is :player
  if is_player and made.reported_by != actor.id { made } else { none }
}

// Returns why the user may not confirm or dispute this match's report, or none if they may.
pub fn answer_refusal(actor: Actor, tournament: Tournament, place: Place) -> Str? {
  match (part_in(actor, tournament, place), tournament.match_at(place)?.outcome else :unplayed) {
    (:spectator, _) => not_your_match
    (_, :unplayed) => "No result has been reported."
    (_, :confirmed(_)) => "That result has already been confirmed."
    (:player, outcome) if outcome.report()?.reported_by == actor.id =>
      "You reported this result, so it's for your opponent to answer."
    else => none
  }
}

pub fn report_to_answer(tx: Tx, tournament: Tournament, place: Place) -> Report {
  if answer_refusal(Actor.of_tx(tx), tournament, place) is some(reason) {
    fail calls.forbidden(reason)
  }

  pairing = tournament.match_at(place) else panic("a missing match is refused")
  pairing.outcome.report() else panic("a match with no report is refused")
}

// The list gives the organizer no more say than the match's card does, so it leaves out their own
// report against a member.
pub fn may_confirm_in_list(actor: Actor, tournament: Tournament, place: Place) -> Bool {
  is_organizer(actor, tournament) and answer_refusal(actor, tournament, place) is none
}

// ## Clearing and deleting

// Returns why the user may not clear this match's result, or none if they may.
pub fn clearing_refusal(actor: Actor, tournament: Tournament, place: Place) -> Str? {
  if not is_organizer(actor, tournament) and part_in(actor, tournament, place) is not :referee {
    return only_the_organizer
  }

  pairing = try tournament.match_at(place)
  if pairing.outcome is :unplayed { return none }  // The bracket refuses that, whoever asks.
  round = tournament.rounds()[place.round]
  side = try round.side_of(pairing, :member(actor.id))
  has_won = pairing.outcome is :confirmed(report) and report.winner == side
  if has_won or reported_against_guest(actor, round, pairing) { return none }
  "In your own match, you can only clear a confirmed win, or what you reported against a guest."
}

pub fn for_clearing(db: State, tx: Tx, id: Str, place: Place) -> Tournament {
  tournament = find(db, id)
  if clearing_refusal(Actor.of_tx(tx), tournament, place) is some(reason) {
    fail calls.forbidden(reason)
  }

  tournament
}

// Nobody else's word is lost with such a result, so its player may take it back.
fn reported_against_guest(actor: Actor, round: Round, pairing: Match) -> Bool {
  round.has_guest(pairing) and pairing.outcome.report()?.reported_by == actor.id
}

// Returns why the user may not delete this tournament, or none if they may.
pub fn deleting_refusal(actor: Actor, tournament: Tournament) -> Str? {
  if not is_organizer(actor, tournament) { return only_the_organizer }
  if any_match(tournament, (round, pairing) => is_lasting_defeat(actor, round, pairing)) {
    return "You can't delete a tournament that holds a defeat of yours."
  }

  if any_match(tournament, (round, pairing) => is_unsettled_with_member(actor, round, pairing)) {
    return "You can't delete a tournament while your own result is reported or disputed."
  }

  none
}

inline fn any_match(tournament: Tournament, fits: fn(Round, Match) -> Bool) -> Bool {
  tournament.rounds().any(round => round.matches.any(pairing => fits(round, pairing)))
}

fn is_unsettled_with_member(actor: Actor, round: Round, pairing: Match) -> Bool {
  pairing.outcome is :reported(_) | :disputed(_)
    and round.side_of(pairing, :member(actor.id)) is not none
    and not round.has_guest(pairing)
}

fn is_lasting_defeat(actor: Actor, round: Round, pairing: Match) -> Bool {
  :confirmed(report) = pairing.outcome else return false
  side = round.side_of(pairing, :member(actor.id)) else return false
  report.winner != side and not reported_against_guest(actor, round, pairing)
}

pub fn for_deleting(db: State, tx: Tx, id: Str) -> Tournament {
  tournament = find(db, id)
  if deleting_refusal(Actor.of_tx(tx), tournament) is some(reason) { fail calls.forbidden(reason) }
  tournament
}
