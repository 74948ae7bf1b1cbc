// These call the jobs' steps directly, on states that a scene can't easily reach.
import server/saved_state
import ../share/overview { Details }
import ./bracket { Bracket }
import ./ranking { Ranking }
import ./state { Event, empty_state }

// Olga runs a tournament for a to h. It's a's turn, whose minute has just run out.
fn overdue() -> State {
  var db = empty_state(), entrants = Ranking()
  for id in "a b c d e f g h".split(' ') { entrants.add(:member(id)) }
  db.tournaments.insert("cup", Tournament {
    organizer_id: "olga",
    details: Details { title: "Cup", description: "" },
    stage: :started(Bracket(entrants)),
    time_limit: 1,
    clock: :runs_until(Moment.epoch()),
  })

  db
}

// Ends the turn as the job would, and returns the rank that a then faces.
fn opponent_given(edit db: State) -> Int? {
  before = copy db
  var tx = saved_state.fake_tx("", Moment.epoch())
  run_out(edit db, edit tx, "cup")
  saved_state.run_rules(before, db, edit tx)
  expect tx.broken_rule is none
  db.tournaments.get("cup")?.rounds()[0].matches[0].underdog
}

test "a shortlist that an outage kept from choosing comes before the deadline" {
  var db = overdue()
  db.set_shortlist(("cup", 0, "a"), [:member("f")])
  expect opponent_given(edit db) == 6
}

test "an automatic choice neither needs nor uses anyone's allowance" {
  var db = overdue()
  has_shortlist = each(true, false)
  if has_shortlist { db.set_shortlist(("cup", 0, "a"), [:member("f")]) }
  for number in 0..10_000 {
    actor_id = if number % 2 == 0 { "olga" } else { "a" }
    db.events.insert(("cup", "{number}"), Event { at: Moment.epoch(), actor_id, deed: "" })
  }

  expect opponent_given(edit db) == if has_shortlist { 6 } else { 8 }
  for id in ["olga", "a"] {
    expect db.events.count_by(it => it.changes, state.member_day(id, Moment.epoch())) == 5000
  }
}
