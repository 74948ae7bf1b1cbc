// The time limit, and each turn's deadline.
import server/scenarios { TestClient, wait }
import ./club { Cup, restart, wait_until }
import ./main { play }
import ./people { invited }

with scenarios

// Eight members start at 10:00, with 60 minutes a turn.
pub fn timed_cup() -> (Cup, Map<Text, TestClient>) {
  cup = Cup()
  members = cup.enter_members()
  cup.set_limit(60)
  wait_until("10:00")
  cup.start()
  (cup, members)
}

test "only the organizer sets the limit, from 1 minute to 7 days" {
  play(() => {
    (cup, (ada, _)) = (Cup(), invited("Ada", :admin))
    expect cup.overview().time_limit is none
    for other in [cup.enter("Bo"), ada] {
      expect cup.refusal(other, cup.limit_of(30)) == "Only the organizer can do that."
    }

    for minutes in ["0", "10081", "1.5"] {
      var call = cup.organizer.new_call(cup.limit_of(777))
      call.body = call.body.replace(":777", ":{minutes}")
      expect call.send().status() == 400
    }

    for minutes in [1, 10_080] { cup.set_limit(minutes) }
    cup.set_limit(none)
    expect cup.deeds()[2..] == [
      "Olga set the time limit to 1 minute a turn",
      "Olga set the time limit to 7 days a turn",
      "Olga removed the time limit",
    ]
  })
}

test "each turn gets the whole limit, and only a new limit restarts its clock" {
  play(() => {
    (cup, members) = timed_cup()
    expect cup.deadline() == "11:00"
    wait_until("10:20")
    members["Ann"].send(cup.choice_of("Hal"))
    expect cup.deadline() == "11:20"

    wait_until("10:30")
    cup.record(0, :favorite)
    cup.organizer.send(cup.clear(0))
    restart()
    expect cup.deadline() == "11:20"
    cup.set_limit(15)
    expect cup.deadline() == "10:45"
    cup.choose("Gil Flo")
    expect cup.deadline() is none
  })
}

test "a turn that's given back has no clock, whatever happens to the limit" {
  play(() => {
    (cup, _) = timed_cup()
    cup.choose("Hal Gil")
    cup.take_back(1)
    cup.record(0, :favorite)
    cup.set_limit(none)
    cup.set_limit(30)
    wait(24h)
    expect cup.chooser() == "Bo" and cup.deadline() is none
    cup.choose("Ed")
    expect cup.chooser() == "Cy" and cup.deadline() == "10:30"
  })
}
