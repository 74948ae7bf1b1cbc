// The time limit, and each turn's deadline.
import server/scenarios { wait }
import ./club { Cup, race, restart, timed_cup, wait_a_moment, wait_until }
import ./main { play }
import ./people { invited }

with scenarios

test "only the organizer sets the limit, from 1 minute to 7 days" {
  play(() => {
    (cup, (ada, _)) = (Cup(), invited("Ada", :admin))
    expect cup.overview().time_limit is none
    for other in [cup.enter("Bo"), ada] {
      expect cup.send_refused(other, cup.limit_call(30)) == "Only the organizer can do that."
    }

    for minutes in ["0", "10081", "1.5"] {
      var call = cup.organizer.new_call(cup.limit_call(777))
      call.body = call.body.replace(":777", ":{minutes}")
      expect call.send().status() == 400
    }

    for minutes in [1, 10_080] { cup.set_limit(minutes) }
    cup.set_limit(none)
    expect cup.deeds()[2..] == [
      "Olga set the time limit to 1 minute a turn",
      "Olga set the time limit to 7 days a turn",
      "Olga removed the time limit",
    ]
  })
}

test "each turn gets the whole limit, and only a new limit restarts its clock" {
  play(() => {
    (cup, members) = timed_cup()
    expect cup.deadline() == "11:00"
    wait_until("10:20")
    members["Ann"].send(cup.choice_call("Hal"))
    expect cup.deadline() == "11:20"

    wait_until("10:30")
    cup.record(0, :favorite)
    cup.organizer.send(cup.clear_call(0))
    restart()
    expect cup.deadline() == "11:20"
    cup.set_limit(15)
    expect cup.deadline() == "10:45"
    cup.choose("Gil Flo")
    expect cup.deadline() is none
  })
}

test "a turn that's given back has no clock, whatever happens to the limit" {
  play(() => {
    (cup, _) = timed_cup()
    cup.choose("Hal Gil")
    cup.take_back(1)
    cup.record(0, :favorite)
    cup.set_limit(none)
    cup.set_limit(30)
    wait(24h)
    expect cup.chooser() == "Bo" and cup.deadline() is none
    cup.choose("Ed")
    expect cup.chooser() == "Cy" and cup.deadline() == "10:30"
  })
}

test "when time runs out the player is given the lowest rank, which is nobody's regret" {
  play(() => {
    (cup, members) = timed_cup()
    from_old_screen = cup.choice_call("Flo")
    wait_until("10:59:59")
    expect cup.chooser() == "Ann"
    wait_a_moment()
    expect cup.pairs() == ["Ann v Hal"] and cup.deadline() == "12:00"
    expect cup.deeds().last() == "Olga gave Hal to Ann by standing instruction, since time ran out"
    wait_until("11:01")
    expect cup.send_refused(members["Ann"], from_old_screen).starts_with("The turn has moved on")

    cup.record(0, :underdog)
    (ann, hal) = (cup.tally_of("Ann"), cup.tally_of("Hal"))
    expect hal.upsets == 1 and hal.times_chosen == 0 and ann.regrets == 0
    cup.organizer.send(cup.clear_call(0))
    cup.take_back(0)
    wait(24h)
    expect cup.chooser() == "Ann"
  })
}

test "after an outage only one turn runs out, and the limit can be changed or removed" {
  play(() => {
    (cup, _) = timed_cup()
    wait_until("10:30")
    scenarios.kill()
    wait_until("15:00")
    scenarios.start([])
    wait_a_moment()
    expect cup.pairs() == ["Ann v Hal"] and cup.deadline() == "16:00"

    wait_until("15:50")
    cup.set_limit(30)
    expect cup.deadline() == "16:20"
    wait_until("16:00")
    before = (cup.overview(), cup.deeds())
    cup.set_limit(30)
    wait_until("16:10")
    expect (cup.overview(), cup.deeds()) == before
    cup.set_limit(none)
    wait(24h)
    expect cup.chooser() == "Bo" and cup.deadline() is none
  })
}

test "a choice after the deadline is refused, even before the server has acted on it" {
  play(() => {
    (cup, members) = timed_cup()
    choice = cup.choice_call("Flo")
    wait_a_moment()
    scenarios.move_clock(1h)
    expect members["Ann"].send(choice) fails e and e.message.starts_with("Time has run out")
    wait_a_moment()
    expect cup.pairs() == ["Ann v Hal"]
  })
}

test "if the player and the organizer choose just as time runs out, one choice is made" {
  early_by = each(0ms, 2ms)
  play(() => {
    cup = Cup()
    ann = cup.enter("Ann")
    cup.add_guests("Bo Cy Di Ed Flo Gil Hal")
    cup.set_limit(1)
    cup.start()
    attempts = [ann.new_call(cup.choice_call("Ed")), cup.organizer.new_call(cup.choice_call("Flo"))]
    deadline = cup.overview().deadline else panic("the turn has a clock")
    wait(deadline - early_by - club.now())
    replies = race(attempts)
    wait_a_moment()
    expect cup.pairs() == [
      match (replies[0].status(), replies[1].status()) {
        (200, 400) => "Ann v Ed"
        (400, 200) => "Ann v Flo"
        (400, 400) => "Ann v Hal"
        else => panic("at most one is accepted, and the rest are refused")
      },
    ]
  })
}
