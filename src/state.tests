// These tests break each rule in `State.rules` on purpose. The mutations never do, so nothing else
// would notice if a rule were weakened or removed.
import ../share/overview { Details }
import ../share/players { Player }
import ../share/results { Place }
import ./bracket { Bracket }
import ./ranking { Ranking }
import ./round { Outcome, Report, plain_choice }

const anns_cup = Tournament {
  organizer_id: "ann",
  details: Details { title: "Cup", description: "" },
  stage: :entering(members("bo cy di ed")),
}

fn members(ids: Str) -> Ranking {
  var ranking = Ranking()
  for id in ids.split(' ') { ranking.add(Player.member(id)) }
  ranking
}

// Returns whether the rules let `user_id` make this edit, starting from a State in which Ann
// organizes a tournament.
fn is_allowed(user_id: Str, role: Int = 0, make_edit: fn(edit State)) -> Bool {
  var before = State {}
  before.tournaments.insert("cup", anns_cup)
  before.events.insert(("cup", "1"), event_by("bo"))
  var after = copy before, tx = saved_state.fake_tx(user_id, Moment.epoch(), role)
  make_edit(edit after)
  saved_state.run_rules(before, after, edit tx)
  tx.broken_rule is none  // It's an Error, whose text() is the rule's message, or else its name.
}

test "only staff can set someone else's name" {
  expect is_allowed("ann", current => current.names.put("ann", "Ann"))
  expect not is_allowed("bo", current => current.names.put("ann", "Ann"))
  expect is_allowed("bo", Role.staff.rank(), current => current.names.put("ann", "Ann"))
}

test "only its organizer creates, starts, edits or deletes a tournament" {
  user_id = each("ann", "bo")
  renamed = Tournament { ..anns_cup, details: Details { title: "Plate", description: "" } }
  is_organizer = user_id == "ann"
  expect is_allowed(user_id, current => current.tournaments.put("new", anns_cup)) == is_organizer
  expect is_allowed(user_id, current => current.tournaments.put("cup", renamed)) == is_organizer
  expect is_allowed(user_id, current => current.tournaments.remove("cup")) == is_organizer
  started = Tournament { ..anns_cup, stage: :started(Bracket(anns_cup.entrants())) }
  expect is_allowed(user_id, current => current.tournaments.put("cup", started)) == is_organizer
}

test "only the organizer or an admin hands a tournament over" {
  bos_cup = Tournament { ..anns_cup, organizer_id: "bo" }
  expect is_allowed("ann", current => current.tournaments.put("cup", bos_cup))
  expect is_allowed("bo", Role.admin.rank(), current => current.tournaments.put("cup", bos_cup))
  expect not is_allowed("bo", Role.staff.rank(), current => current.tournaments.put("cup", bos_cup))
}

fn may_set_entrants(user_id: Str, ids: Str) -> Bool {
  changed = Tournament { ..anns_cup, stage: :entering(members(ids)) }
  is_allowed(user_id, current => current.tournaments.put("cup", changed))
}

test "only the organizer ranks the entrants" {
  expect may_set_entrants("ann", "flo ed cy bo")
  expect may_set_entrants("flo", "bo cy di ed flo") and may_set_entrants("cy", "bo di ed")
  expect not may_set_entrants("flo", each("flo bo cy di ed", "bo cy di ed gus"))
  expect not may_set_entrants("cy", each("cy bo di ed", "bo cy di"))
}

// Returns whether the rules let `user_id` make this edit to a bracket that Ann organizes.
fn may_play(user_id: Str, bracket: Bracket, make_edit: fn(edit Bracket)) -> Bool {
  was = Tournament { ..anns_cup, stage: :started(bracket) }
  var before = State {}, edited = copy bracket
  before.tournaments.insert("cup", was)
  make_edit(edit edited)
  var after = copy before, tx = saved_state.fake_tx(user_id, Moment.epoch())
  after.tournaments.put("cup", Tournament { ..was, stage: :started(edited) })
  saved_state.run_rules(before, after, edit tx)
  tx.broken_rule is none
}

test "only the player whose turn it is, or the organizer, chooses" {
  (user_id, fresh) = (each("ann", "bo", "cy", "ed", "mal"), Bracket(members("bo cy di ed")))
  expect may_play(user_id, fresh, bracket => bracket.choose(:member("ed"), plain_choice))
    == (user_id is "ann" | "bo")
}

test "a player can't take the next player's turn along with their own" {
  expect not may_play("a", Bracket(members("a b c d e f g h")), bracket => {
    bracket.choose(:member("e"), plain_choice)
    bracket.choose(:member("f"), plain_choice)
  })
}

test "not even the organizer changes the entrants after the start" {
  expect not may_play("ann", Bracket(members("bo cy")), bracket => {
    bracket = Bracket(members("cy bo"))
  })
}

fn report_by(reported_by: Str) -> Report { Report { winner: :favorite, score: "", reported_by } }

// The two players meet in a final.
fn may_change_result(user_id: Str, players: Str, from: Outcome, to: Outcome) -> Bool {
  final = Place { round: 0, index: 0 }
  var before = Bracket(members(players)), after = Bracket(members(players))
  before.set_outcome(final, from)
  after.set_outcome(final, to)
  may_play(user_id, before, bracket => { bracket = copy after })
}

test "only its players or the organizer change a result" {
  user_id = each("ann", "bo", "cy", "mal")
  expect may_change_result(user_id, "bo cy", :unplayed, :reported(report_by(user_id)))
    == (user_id != "mal")
  expect may_change_result(user_id, "bo cy", :reported(report_by("bo")), :unplayed)
    == (user_id == "ann")
  expect may_change_result(
    user_id,
    "bo cy",
    :confirmed(report_by("bo")),
    :disputed(report_by("bo")),
  ) == (user_id == "ann")
  expect may_change_result(user_id, "bo cy", :confirmed(report_by("bo")), :unplayed)
    == (user_id == "ann")
}

test "nobody confirms their own report, or one that they've forged or altered" {
  user_id = each("ann", "bo")
  (players, own, theirs) = ("{user_id} cy", report_by(user_id), report_by("cy"))
  altered = Report { ..theirs, winner: :underdog }
  expect may_change_result(user_id, players, :reported(theirs), :confirmed(theirs))
  expect not may_change_result(user_id, players, :reported(own), :confirmed(own))
  expect not may_change_result(user_id, players, :unplayed, :reported(theirs))
  expect not may_change_result(user_id, players, :reported(theirs), :confirmed(altered))
}

fn event_by(actor_id: Str) -> Event { Event { at: Moment.epoch(), actor_id, deed: "chose Ed" } }

test "the timeline isn't forged or rewritten, even by the organizer" {
  expect is_allowed("ann", current => current.events.put(("cup", "2"), event_by("ann")))
  expect not is_allowed("ann", current => current.events.put(("cup", "2"), event_by("bo")))
  expect not is_allowed("ann", current => current.events.put(("cup", "1"), event_by("ann")))
  expect not is_allowed("ann", current => current.events.remove(("cup", "1")))
}
