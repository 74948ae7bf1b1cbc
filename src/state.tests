// These tests break each rule in `State.rules` on purpose. The mutations never do, so nothing else
// would notice if a rule were weakened or removed. They name the rule that refuses each change, so
// that one rule can't cover for another.
import ../share/overview { Details }
import ../share/players { Player }
import ../share/results { Place, Side }
import ./bracket { Bracket, with_only }
import ./ranking { Ranking }
import ./round { Choice, Outcome, Report, with_no_matches }
import ./tournament { TurnClock }

const allowed = "allowed"
const names_rule = "only staff can set someone else's name"
const namesake_rule = "nobody is given another member's name"
const joining_rule = "only an admin closes or opens joining"
const closed_rule = "while joining is closed, only staff add a member"
const removing_rule = "no entrant or organizer is removed from the club"
const editing_rule = "only the organizer creates, starts, edits or deletes"
const creating_rule = "a new tournament has no entrants"
const handover_rule = "only the organizer or an admin hands it over"
const ranking_rule = "only the organizer ranks the entrants"
const turn_rule = "only the player whose turn it is, or the organizer, chooses"
const automatic_rule = "an automatic choice is the one that's due"
const result_rule = "only its players or a referee change a result"
const confirming_rule = "nobody confirms their own report"
const defeat_rule = "nobody erases their own defeat"
const unsettled_rule = "nobody deletes their own unsettled result"
const own_clearing_rule = "a player clears only a win, or their word against a guest"
const own_choice_rule = "nobody chooses or speaks in another's name"
const own_report_rule = "nobody reports in another's name"
const rival_rule = "no player replaces an opponent's undisputed report"
const dispute_rule = "a dispute lasts until it's confirmed or cleared"
const reopening_rule = "reopening the entries loses no choice or result"
const step_rule = "a change takes one step, or only confirms reports"
const stalling_rule = "no change stalls a tournament"
const given_back_rule = "a turn that's given back stays so until it ends"
const clock_rule = "each turn gets the whole time limit"
const shortlist_rule = "only its owner edits a shortlist"
const undoing_rule = "a shortlist goes with its round"
const forgery_rule = "the timeline isn't forged or rewritten"
const naming_rule = "an entry has the name that it was made under"
const recording_rule = "every change is in the timeline"
const news_rule = "an entry is only added with a change"
const deleting_rule = "the timeline goes with its tournament"
const daily_changes_rule = "a member makes only so many changes a day"
const daily_tournaments_rule = "a member creates only so many tournaments a day"

const anns_cup = Tournament {
  organizer_id: "ann",
  details: Details { title: "Cup", description: "" },
  stage: :entering(ranked("bo cy di ed")),
}

const empty_cup = Tournament { ..anns_cup, stage: :entering(Ranking()) }

// Everyone is a member, apart from "guest".
fn ranked(ids: Str) -> Ranking {
  var ranking = Ranking()
  for id in ids.split(' ') {
    ranking.add(if id == "guest" { Player.guest(id) } else { :member(id) })
  }

  ranking
}

fn playing(bracket: Bracket) -> Tournament { Tournament { ..anns_cup, stage: :started(bracket) } }

// Returns the first rule that `user_id` would break by this edit, or else `allowed`.
fn verdict_from(before: State, user_id: Str, role: Int, make_edit: fn(edit State)) -> Text {
  var after = copy before, tx = saved_state.fake_tx(user_id, Moment.epoch(), role)
  make_edit(edit after)
  saved_state.run_rules(before, after, edit tx)
  if tx.broken_rule is some(broken) { "{broken.text()}" } else { allowed }
}

// The same, for a State that starts with one tournament, "cup", which has one event.
fn verdict(user_id: Str, cup: Tournament, role: Int = 0, make_edit: fn(edit State)) -> Text {
  verdict_from(state_with(cup), user_id, role, make_edit)
}

pub fn empty_state() -> State { State {} }

fn state_with(cup: Tournament) -> State {
  var made = State {}
  made.tournaments.insert("cup", cup)
  made.events.insert(("cup", "1"), event_by("bo"))
  made
}

// Saves a tournament as a mutation would, with an event.
fn put_recorded(edit current: State, user_id: Str, id: Str, tournament: Tournament) {
  deed = if current.tournaments.has(id) { "changed it" } else { creation }
  current.tournaments.put(id, tournament)
  current.events.put((id, "2"), Event { ..event_by(user_id), deed })
}

fn delete_cup(edit current: State) {
  current.tournaments.remove("cup")
  current.events.remove(("cup", "1"))
}

fn creating(user_id: Str, new: Tournament) -> Text {
  verdict(user_id, anns_cup, current => put_recorded(edit current, user_id, "new", new))
}

fn saving(user_id: Str, was: Tournament, now: Tournament, role: Int = 0) -> Text {
  verdict(user_id, was, role, current => put_recorded(edit current, user_id, "cup", now))
}

fn allowed_if(is_allowed: Bool, rule: Str) -> Text {
  if is_allowed { allowed } else { rule }
}

test "only staff can set someone else's name" {
  (user_id, role) = (each("ann", "bo"), each(Role.member, Role.staff))
  expect verdict(user_id, anns_cup, role.rank(), current => current.names.put("ann", "Ann"))
    == allowed_if(user_id == "ann" or role is :staff, names_rule)
}

test "not even staff give a member another's name" {
  name = each("Ann B", "Ann", " ANN")
  expect verdict("ann", anns_cup, Role.staff.rank(), current => {
    current.names.put("ann", "Ann")
    current.names.put("bo", name)
  }) == allowed_if(name == "Ann B", namesake_rule)
}

test "only an admin closes or opens joining" {
  (is_joining_open, role) = (each(true, false), each(Role.member, Role.staff, Role.admin))
  expect verdict_from(State { is_joining_open }, "ann", role.rank(), current => {
    current.is_joining_open = not is_joining_open
  }) == allowed_if(role is :admin, joining_rule)
}

test "while joining is closed, only staff add a member" {
  (is_joining_open, role) = (each(true, false), each(Role.member, Role.staff))
  expect verdict_from(State { is_joining_open }, "zed", role.rank(), current => {
    current.names.put("zed", "Zed")
  }) == allowed_if(is_joining_open or role is :staff, closed_rule)
}

test "not even an admin removes someone who organizes a tournament or is entered in one" {
  id = each("ann", "bo", "ed", "zed")
  for cup in [anns_cup, playing(Bracket(anns_cup.entrants())), final_of("bo ed", favorite_won)] {
    var before = state_with(cup)
    before.names.put(id, "Ivy")
    expect verdict_from(before, "ada", Role.admin.rank(), current => current.names.remove(id))
      == allowed_if(id == "zed", removing_rule)
  }
}

test "only its organizer creates, starts, edits or deletes a tournament" {
  user_id = each("ann", "bo")
  renamed = Tournament { ..anns_cup, details: Details { title: "Plate", description: "" } }
  expected = allowed_if(user_id == "ann", editing_rule)
  expect creating(user_id, empty_cup) == expected
  expect saving(user_id, anns_cup, renamed) == expected
  expect saving(user_id, anns_cup, Tournament { ..anns_cup, time_limit: 60 }) == expected
  expect verdict(user_id, anns_cup, current => delete_cup(edit current)) == expected
  started = playing(Bracket(anns_cup.entrants()))
  expect saving(user_id, anns_cup, started) == expected
  expect saving(user_id, started, anns_cup) == expected
}

test "a tournament can't be created with its result already in" {
  won = final_of("ann cy", :confirmed(report_by("cy")))
  expect creating("ann", won) == creating_rule
}

test "only the organizer or an admin hands a tournament over" {
  bos_cup = Tournament { ..anns_cup, organizer_id: "bo" }
  expect saving("ann", anns_cup, bos_cup) == allowed
  expect saving("bo", anns_cup, bos_cup, Role.admin.rank()) == allowed
  expect saving("bo", anns_cup, bos_cup, Role.staff.rank()) == handover_rule
}

fn setting_entrants(user_id: Str, ids: Str) -> Text {
  saving(user_id, anns_cup, Tournament { ..anns_cup, stage: :entering(ranked(ids)) })
}

test "only the organizer ranks the entrants" {
  expect setting_entrants("ann", "flo ed cy bo") == allowed
  expect setting_entrants("flo", "bo cy di ed flo") == allowed
  expect setting_entrants("cy", "bo di ed") == allowed
  expect setting_entrants("flo", each("flo bo cy di ed", "bo cy di ed gus")) == ranking_rule
  expect setting_entrants("cy", each("cy bo di ed", "bo cy di")) == ranking_rule
}

// The verdict on this edit to a bracket that Ann organizes.
fn editing(user_id: Str, bracket: Bracket, make_edit: fn(edit Bracket)) -> Text {
  var edited = copy bracket
  make_edit(edit edited)
  saving(user_id, playing(bracket), playing(edited))
}

test "not even the organizer changes the entrants after the start" {
  (was, now) = (playing(Bracket(ranked("bo cy"))), playing(Bracket(ranked("cy bo"))))
  expect saving("ann", was, now) == ranking_rule
}

// ## Choices

fn choice_by(made_by: Str) -> Choice { Choice { made_by, remark: "" } }

test "only the player whose turn it is, or the organizer, chooses" {
  (user_id, fresh) = (each("ann", "bo", "cy", "ed", "mal"), Bracket(ranked("bo cy di ed")))
  expect editing(user_id, fresh, bracket => bracket.choose(:member("ed"), choice_by(user_id)))
    == allowed_if(user_id is "ann" | "bo", turn_rule)
}

test "a player can't take the next player's turn along with their own" {
  expect editing("a", Bracket(ranked("a b c d e f g h")), bracket => {
    bracket.choose(:member("e"), choice_by("a"))
    bracket.choose(:member("f"), choice_by("a"))
  }) == turn_rule
}

test "a choice names whoever made it" {
  (user_id, made_by) = (each("ann", "bo"), each("ann", "bo", "cy"))
  fresh = Bracket(ranked("bo cy di ed"))
  expect editing(user_id, fresh, bracket => bracket.choose(:member("ed"), choice_by(made_by)))
    == allowed_if(made_by == user_id, own_choice_rule)
}

fn remarking(user_id: Str, chooser: Str) -> Text {
  editing(user_id, Bracket(ranked("{chooser} cy di ed")), bracket => {
    bracket.choose(:member("ed"), Choice { made_by: user_id, remark: "Easy." })
  })
}

test "the organizer can add a remark for a guest, but not for another member" {
  expect remarking("bo", chooser: "bo") == allowed
  expect remarking("ann", chooser: each("ann", "guest")) == allowed
  expect remarking("ann", chooser: "bo") == own_choice_rule
}

// ## Results

fn report_by(reported_by: Str) -> Report { Report { winner: :favorite, score: "", reported_by } }

const first_match = Place { round: 0, index: 0 }

// The two players meet in a final.
fn final_of(players: Str, outcome: Outcome) -> Tournament {
  var bracket = Bracket(ranked(players))
  bracket.set_outcome(first_match, outcome)
  playing(bracket)
}

fn changing_result(user_id: Str, players: Str, from: Outcome, to: Outcome) -> Text {
  saving(user_id, final_of(players, from), final_of(players, to))
}

test "only its players or the organizer change a result" {
  (user_id, bos) = (each("ann", "bo", "cy", "mal"), report_by("bo"))
  expect changing_result(user_id, "bo cy", :unplayed, :reported(report_by(user_id)))
    == allowed_if(user_id != "mal", result_rule)
  only_ann = allowed_if(user_id == "ann", result_rule)
  expect changing_result(user_id, "bo cy", :reported(bos), :unplayed) == only_ann
  expect changing_result(user_id, "bo cy", :confirmed(bos), :unplayed) == only_ann
  expect changing_result(user_id, "bo cy", :confirmed(bos), :disputed(bos))
    == if user_id == "ann" { step_rule } else { result_rule }
}

test "an admin changes a result if the organizer plays in the match, and staff never do" {
  (players, role) = (each("ann cy", "guest ann", "bo cy"), each(Role.staff, Role.admin))
  (unplayed, won) = (final_of(players, :unplayed), final_of(players, :confirmed(report_by("ada"))))
  expected = allowed_if(role is :admin and players != "bo cy", result_rule)
  expect saving("ada", unplayed, won, role.rank()) == expected
  expect saving("ada", won, unplayed, role.rank()) == expected
}

test "an admin who plays the organizer can't record or clear the result" {
  (unplayed, won) =
    (final_of("ada ann", :unplayed), final_of("ada ann", :confirmed(report_by("ada"))))
  expect saving("ada", unplayed, won, Role.admin.rank()) == confirming_rule
  expect saving("ada", won, unplayed, Role.admin.rank()) == result_rule
}

test "nobody confirms their own report, or one that they've forged or altered" {
  user_id = each("ann", "bo")
  (players, own, theirs) = ("{user_id} cy", report_by(user_id), report_by("cy"))
  altered = Report { ..theirs, winner: :underdog }
  expect changing_result(user_id, players, :reported(theirs), :confirmed(theirs)) == allowed
  expect changing_result(user_id, players, :reported(own), :confirmed(own)) == confirming_rule
  expect changing_result(user_id, players, :unplayed, :reported(theirs)) == confirming_rule
  expect changing_result(user_id, players, :reported(theirs), :confirmed(altered))
    == confirming_rule
}

test "against a guest, only the organizer confirms their own report" {
  user_id = each("ann", "bo")
  (players, own) = (each("{user_id} guest", "guest {user_id}"), report_by(user_id))
  expect changing_result(user_id, players, :unplayed, :reported(own)) == allowed
  for from in [Outcome.unplayed, :reported(own), :disputed(own)] {
    expect changing_result(user_id, players, from, :confirmed(own))
      == allowed_if(user_id == "ann", confirming_rule)
  }
}

test "the organizer can't win a match in the change that makes it" {
  entering = Tournament { ..anns_cup, stage: :entering(ranked("ann cy")) }
  expect saving("ann", entering, final_of("ann cy", :confirmed(report_by("ann"))))
    == confirming_rule
}

test "a referee signs their own report, and can't forge or alter a player's" {
  (players, own, bos) = (each("bo cy", "ann guest"), report_by("ann"), report_by("bo"))
  expect changing_result("ann", players, :reported(bos), :confirmed(own)) == allowed
  expect changing_result("ann", players, :disputed(bos), :confirmed(bos)) == allowed
  for forged in [Outcome.reported(bos), :disputed(bos), :confirmed(bos)] {
    expect changing_result("ann", players, :unplayed, forged) == own_report_rule
  }

  for altered in [Report { ..bos, winner: :underdog }, Report { ..bos, score: "9–0" }] {
    expect changing_result("ann", players, :reported(bos), :confirmed(altered)) == own_report_rule
  }

  expect changing_result("ann", players, :disputed(bos), :reported(bos)) == own_report_rule
}

test "a player, even the organizer, replaces their opponent's report only in a dispute" {
  user_id = each("ann", "bo")
  (players, theirs) = (each("{user_id} cy", "cy {user_id}"), report_by("cy"))
  own = Report { ..report_by(user_id), winner: each(Side.favorite, Side.underdog) }
  earlier = Report { ..own, score: "3-0" }
  expect changing_result(user_id, players, :reported(theirs), :reported(own)) == rival_rule
  expect changing_result(user_id, players, :reported(theirs), :disputed(theirs)) == allowed
  expect changing_result(user_id, players, :disputed(theirs), :disputed(own)) == allowed
  expect changing_result(user_id, players, :reported(earlier), :reported(own)) == allowed
}

test "a new report doesn't end a dispute" {
  (user_id, disputed) = (each("ann", "bo", "cy"), Outcome.disputed(report_by("bo")))
  expect changing_result(user_id, "bo cy", disputed, :reported(report_by(user_id))) == dispute_rule
  again = Report { ..report_by(user_id), revision: 1 }
  expect changing_result(user_id, "bo cy", disputed, :disputed(again)) == allowed
}

test "a report in a dispute names whoever made it, and nobody begins a dispute alone" {
  (bos, cys) = (report_by("bo"), report_by("cy"))
  expect changing_result("bo", "bo cy", :disputed(bos), :disputed(cys)) == confirming_rule
  expect changing_result("ann", "bo cy", :disputed(bos), :disputed(cys)) == own_report_rule
  expect changing_result("bo", "bo cy", :unplayed, :disputed(bos)) == confirming_rule
}

// The four players meet in semifinals, where the first plays the last.
fn semifinals_of(players: Str, first: Outcome, second: Outcome) -> Tournament {
  var bracket = Bracket(ranked(players))
  bracket.choose(bracket.current().lowest_available(), choice_by("ann"))
  bracket.set_outcome(first_match, first)
  bracket.set_outcome(Place { round: 0, index: 1 }, second)
  playing(bracket)
}

// The verdict on confirming c's report in the second semifinal, along with a change to the first.
fn confirming_two(user_id: Str, players: Str, from: Outcome, to: Outcome) -> Text {
  cs = report_by("c")
  (was, now) =
    (semifinals_of(players, from, :reported(cs)), semifinals_of(players, to, :confirmed(cs)))
  saving(user_id, was, now, Role.admin.rank())
}

test "several results change at once only if each is an undisputed report, confirmed as made" {
  (bs, own) = (report_by("b"), report_by("ann"))
  expect confirming_two("ann", "b c d e", :reported(bs), :confirmed(bs)) == allowed
  for (from, to) in [
    (Outcome.disputed(bs), Outcome.confirmed(bs)),
    (:unplayed, :confirmed(own)),
    (:reported(bs), :confirmed(own)),
    (:reported(bs), :disputed(bs)),
    (:reported(bs), :unplayed),
  ] {
    expect confirming_two("ann", "b c d e", from, to) == step_rule
  }
}

test "only the organizer confirms several results, and not their own report among them" {
  (own, es) = (report_by("ann"), report_by("e"))
  expect confirming_two("ann", "ann c d e", :reported(es), :confirmed(es)) == allowed
  expect confirming_two("ann", "ann c d e", :reported(own), :confirmed(own)) == confirming_rule

  // As an admin, d referees the first match and plays in the second.
  expect confirming_two("d", "ann c d e", :reported(es), :confirmed(es)) == step_rule
}

// ## Corrections

const favorite_won = Outcome.confirmed(report_by("ann"))
const underdog_won = Outcome.confirmed(Report { ..report_by("ann"), winner: :underdog })

// Ann runs a tournament for the players a to h. In `steps`, a letter chooses that player, and + or
// - gives the round's next unplayed match to its favorite or its underdog.
fn after_steps(steps: Str) -> Tournament {
  var bracket = Bracket(ranked("a b c d e f g h"))
  for step in steps.chars {
    if step is '+' | '-' {
      index = bracket.current().matches.count(pairing => pairing.outcome is not :unplayed)
      outcome = if step == '+' { favorite_won } else { underdog_won }
      bracket.set_outcome(Place { round: bracket.current_index(), index }, outcome)
    } else {
      bracket.choose(:member("{step}"), choice_by("ann"))
    }
  }

  playing(bracket)
}

fn given_back(steps: Str) -> Tournament { Tournament { ..after_steps(steps), clock: :given_back } }

fn correcting(from: Str, to: Str) -> Text { saving("ann", after_steps(from), after_steps(to)) }

test "the organizer undoes one choice or result, and with it whatever happened by itself" {
  expect saving("ann", after_steps("ef"), given_back("e")) == allowed
  expect saving("ann", after_steps("efg"), given_back("ef")) == allowed
  expect correcting("e+", "e") == allowed
  expect correcting("efg++++", "efg+++") == allowed
  expect correcting("efg++++c++", "efg++++c+") == allowed
}

test "a correction loses no other choice or result" {
  expect correcting("ef", "") == step_rule
  expect correcting("ef++", "ef") == step_rule
  expect correcting("ef+", "e") == step_rule
  expect correcting("e+", "") == step_rule
  expect correcting("efg++++c", "efg+++") == step_rule
  expect correcting("efg++++c+++", "efg++++c+") == step_rule
}

test "the organizer can't alter a choice or a confirmed result without undoing it" {
  expect correcting("e", "f") == step_rule
  expect correcting("e+", each("f+", "e-")) == step_rule
  expect correcting("efg++++c", "efg-+++c") == step_rule
}

test "a choice and its result aren't saved as one step" { expect correcting("", "e+") == step_rule }

test "a player can't take back their own choice" {
  expect saving("a", after_steps("e"), after_steps("")) == turn_rule
}

test "an organizer clears or deletes their defeat only if they reported it against a guest" {
  (opponent, reporter) = (each("cy", "guest"), each("ann", "cy"))
  is_own_word = opponent == "guest" and reporter == "ann"
  for (players, winner) in [("{opponent} ann", Side.favorite), ("ann {opponent}", Side.underdog)] {
    lost = Outcome.confirmed(Report { ..report_by(reporter), winner })
    expect changing_result("ann", players, lost, :unplayed) == allowed_if(is_own_word, defeat_rule)
    expect verdict("ann", final_of(players, lost), current => delete_cup(edit current))
      == allowed_if(is_own_word, defeat_rule)
  }
}

test "a defeat in an earlier round keeps its loser from deleting the tournament" {
  user_id = each("a", "b", "c", "h")
  finished = Tournament { ..after_steps("efg++++c+++"), organizer_id: user_id }
  expect verdict(user_id, finished, current => delete_cup(edit current))
    == allowed_if(user_id == "a", defeat_rule)
}

test "an organizer can't delete their own reported or disputed match against a member" {
  (players, report) = (each("ann cy", "cy ann", "ann guest", "bo cy"), report_by(each("ann", "cy")))
  for open in [Outcome.reported(report), :disputed(report)] {
    expect verdict("ann", final_of(players, open), current => delete_cup(edit current))
      == allowed_if(players is "ann guest" | "bo cy", unsettled_rule)
  }
}

test "an organizer clears their own win against a member only once it's confirmed" {
  win = report_by(each("ann", "cy"))
  expect changing_result("ann", "ann cy", :confirmed(win), :unplayed) == allowed
  for open in [Outcome.reported(win), :disputed(win)] {
    expect changing_result("ann", "ann cy", open, :unplayed) == own_clearing_rule
  }
}

fn reopening(was: Tournament) -> Text {
  saving("ann", was, Tournament { ..was, stage: :entering(was.entrants()) })
}

test "the entries are only reopened while there's no choice or result to lose" {
  expect reopening(after_steps("")) == allowed
  expect reopening(final_of("bo cy", :unplayed)) == allowed
  expect reopening(after_steps(each("e", "efg++++"))) == reopening_rule
  expect reopening(final_of("bo cy", :reported(report_by("bo")))) == reopening_rule
}

test "nobody can drop a round or a match that came by itself, and leave nothing to do" {
  (user_id, semifinals) = (each("ann", "mal"), after_steps("efg++++"))
  expect saving(user_id, semifinals, playing(with_only(semifinals.rounds()[0]))) == stalling_rule
  unpaired = playing(with_only(with_no_matches(ranked("bo cy"))))
  expect saving(user_id, final_of("bo cy", :unplayed), unpaired) == stalling_rule
}

// ## The clock

// The limit is an hour.
fn timed(steps: Str, clock: TurnClock) -> Tournament {
  Tournament { ..after_steps(steps), time_limit: 60, clock }
}

fn ending_in(left: Duration) -> TurnClock { :runs_until(Moment.epoch() + left) }

test "a new turn or a new limit gets the whole time, and nothing else moves a deadline" {
  clock = each(ending_in(1h), ending_in(1h - 1ms), ending_in(2h), ending_in(5m), TurnClock.untimed)
  (running, if_whole) = (timed("e", ending_in(5m)), allowed_if(clock == ending_in(1h), clock_rule))
  expect saving("ann", running, timed("ef", clock)) == if_whole
  expect saving("ann", after_steps("e"), timed("e", clock)) == if_whole
  expect saving("ann", running, timed("e+", clock))
    == allowed_if(clock == running.clock, clock_rule)
  expect saving("ann", timed("ef", running.clock), timed("efg", clock))
    == allowed_if(clock is :untimed, clock_rule)
}

test "a turn that's given back gets no clock, and the next one does" {
  clock = each(TurnClock.given_back, ending_in(1h))
  if_marked = allowed_if(clock is :given_back, given_back_rule)
  expect saving("ann", timed("ef", ending_in(5m)), timed("e", clock)) == if_marked
  expect saving("ann", given_back("e"), timed("e", clock)) == if_marked
  expect saving("ann", timed("e", :given_back), timed("e+", clock)) == if_marked
  expect saving("ann", timed("e", :given_back), timed("ef", clock))
    == allowed_if(clock is not :given_back, given_back_rule)
}

// The verdict on a job that makes this choice, with an event in the name of `actor_id`. The only
// shortlist is b's, which is h, g, e.
fn automating(was: Tournament, opponent: Str, choice: Choice, actor_id: Str) -> Text {
  var bracket = was.bracket()
  bracket.choose(:member(opponent), choice)
  verdict_with_shortlist("", was, "h g e", current => {
    current.tournaments.put("cup", was.with_stage(:started(bracket), Moment.epoch()))
    current.events.put(("cup", "2"), Event { ..event_by(actor_id), is_automatic: true })
  })
}

const timeout = Choice { made_by: "ann", remark: "", means: :timeout }

test "time runs out only at the deadline, and gives the lowest rank that's left" {
  (clock, opponent) =
    (each(ending_in(0s), ending_in(1ms), TurnClock.untimed, TurnClock.given_back), each("f", "g"))
  expect automating(timed("h", clock), opponent, timeout, "ann")
    == allowed_if(clock == ending_in(0s) and opponent == "g", automatic_rule)
}

test "time runs out in the organizer's name, with no remark" {
  overdue = timed("", ending_in(0s))
  for forged in [Choice { ..timeout, made_by: "a" }, Choice { ..timeout, remark: "Easy." }] {
    expect automating(overdue, "h", forged, forged.made_by) == automatic_rule
  }

  expect automating(overdue, "h", timeout, "a") == forgery_rule
  expect automating(overdue, "h", choice_by(""), "") == turn_rule
}

// ## Shortlists

// Like `verdict`, where b has the shortlist `ids` in the latest round.
fn verdict_with_shortlist(
  user_id: Str,
  cup: Tournament,
  ids: Str,
  make_edit: fn(edit State),
) -> Text {
  var before = state_with(cup)
  before.set_shortlist(("cup", cup.rounds().size - 1, "b"), ranked(ids).players)
  verdict_from(before, user_id, Role.admin.rank(), make_edit)
}

test "a shortlist gives its first available name, unless the turn was given back" {
  (clock, opponent) = (each(ending_in(5m), TurnClock.given_back), each("e", "f", "g"))
  expect automating(timed("h", clock), opponent, shortlisted_by("b"), "b")
    == allowed_if(clock is not :given_back and opponent == "g", automatic_rule)
}

fn shortlisted_by(made_by: Str) -> Choice { Choice { made_by, remark: "", means: :shortlist } }

test "a shortlist chooses only at its owner's turn, in their name, and with no remark" {
  made_by = each("a", "b", "c")
  for (steps, opponent) in [("", "h"), ("h", "g"), ("fh", "g")] {
    expect automating(after_steps(steps), opponent, shortlisted_by(made_by), made_by)
      == allowed_if(steps == "h" and made_by == "b", automatic_rule)
  }

  boast = Choice { ..shortlisted_by("b"), remark: "Easy." }
  expect automating(after_steps("h"), "g", boast, "b") == automatic_rule
}

test "not even an admin who organizes adds, edits or removes another's shortlist" {
  (user_id, fresh) = (each("ann", "b", "c"), after_steps(""))
  for (owner, count) in [("b", 0), ("b", 1), ("c", 1)] {
    expect verdict_with_shortlist(user_id, fresh, "h", current => {
      current.set_shortlist(("cup", 0, owner), ranked("e").players[..count])
    }) == allowed_if(user_id == owner, shortlist_rule)
  }
}

test "a shortlist goes when its round is undone, or its tournament deleted" {
  (is_removed, fresh) = (each(true, false), after_steps(""))
  reopened = Tournament { ..fresh, stage: :entering(fresh.entrants()) }
  undoings: List<(Tournament, Tournament?)> = [
    (after_steps("efg++++"), after_steps("efg+++")),
    (fresh, reopened),
    (fresh, none),
  ]
  for (was, now) in undoings {
    expect verdict_with_shortlist("ann", was, "h", current => {
      if now is some(left) {
        put_recorded(edit current, "ann", "cup", left)
      } else {
        delete_cup(edit current)
      }

      if is_removed { current.remove_shortlists(:all) }
    }) == allowed_if(is_removed, undoing_rule)
  }
}

// ## The timeline

fn event_by(actor_id: Str) -> Event { Event { at: Moment.epoch(), actor_id, deed: "chose Ed" } }

fn writing(key: (Text, Text), event: Event) -> Text {
  verdict("ann", anns_cup, current => {
    current.tournaments.put("cup", empty_cup)
    current.events.put(key, event)
  })
}

test "the timeline isn't forged or rewritten, even by the organizer" {
  expect writing(("cup", "2"), event_by("ann")) == allowed
  expect writing(("cup", "2"), event_by("bo")) == forgery_rule
  expect writing(("cup", "2"), Event { ..event_by("ann"), at: Moment.epoch() + 1h }) == forgery_rule
  expect writing(("cup", "2"), Event { ..event_by("ann"), is_automatic: true }) == forgery_rule
  expect writing(("gone", "2"), event_by("ann")) == forgery_rule
  expect writing(("cup", "1"), event_by("ann")) == forgery_rule
  expect verdict("ann", anns_cup, current => current.events.remove(("cup", "1"))) == forgery_rule
}

test "a new entry has its maker's name, as it is then" {
  actor_name: Text? = each(some("Ann"), some("Bo"), none)
  var before = state_with(anns_cup)
  before.names.put("ann", "Ann")
  before.names.put("bo", "Bo")
  expect verdict_from(before, "ann", 0, current => {
    current.tournaments.put("cup", empty_cup)
    current.events.put(("cup", "2"), Event { ..event_by("ann"), actor_name })
  }) == allowed_if(actor_name == "Ann", naming_rule)
}

test "a tournament isn't created or changed without an event in its own timeline" {
  id = each("cup", "new")
  expect verdict("ann", anns_cup, current => current.tournaments.put(id, empty_cup))
    == recording_rule
  expect verdict("ann", anns_cup, current => {
    current.tournaments.put(id, empty_cup)
    put_recorded(edit current, "ann", "other", empty_cup)
  }) == recording_rule
}

test "the timeline gains no entry unless its tournament changes" {
  expect saving("ann", anns_cup, anns_cup) == news_rule
  expect verdict("ann", anns_cup, current => {
    put_recorded(edit current, "ann", "other", empty_cup)
    current.events.put(("cup", "2"), event_by("ann"))
  }) == news_rule
}

test "a tournament isn't deleted without its timeline" {
  expect verdict("ann", anns_cup, current => current.tournaments.remove("cup")) == deleting_rule
}

// ## What one member may add in a day

test "a member makes 5,000 changes a day, whatever others have made" {
  count = each(5000, 5001)
  expect verdict("ann", anns_cup, current => {
    current.tournaments.put("cup", empty_cup)
    for number in 0..count { current.events.put(("cup", "2.{number}"), event_by("ann")) }
  }) == allowed_if(count == 5000, daily_changes_rule)
}

test "a member creates 50 tournaments a day" {
  count = each(50, 51)
  expect verdict("ann", anns_cup, current => {
    for number in 0..count { put_recorded(edit current, "ann", "{number}", empty_cup) }
  }) == allowed_if(count == 50, daily_tournaments_rule)
}

test "a tournament isn't created without being counted" {
  expect verdict("ann", anns_cup, current => {
    current.tournaments.put("new", empty_cup)
    current.events.put(("new", "2"), event_by("ann"))
  }) == daily_tournaments_rule
}
