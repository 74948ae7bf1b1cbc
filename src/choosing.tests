import server/scenarios { TestClient }
import ./account { joined, signed_in }
import ./club { Cup, race, restart }
import ./entries
import ./main { play }

with scenarios

// Ann and Bo are ranked first and second of eight, and Hal is last.
fn cup_of_eight() -> (Cup, TestClient, TestClient, TestClient) {
  cup = Cup()
  (ann, bo) = (cup.enter("Ann"), cup.enter("Bo"))
  cup.add_guests("Cy Di Ed Flo Gus")
  hal = cup.enter("Hal")
  cup.start()
  (cup, ann, bo, hal)
}

test "only the player whose turn it is, or the organizer, can choose" {
  play(() => {
    (cup, ann, bo, hal) = cup_of_eight()
    for other in [copy bo, hal, joined("Mal"), signed_in("admin")] {
      expect other.send(cup.choice_call("Ed")) fails e
        and e.message == "It isn't your turn to choose."
    }

    jumping_ahead = Seen.of(Turn { round: 0, chooser: cup.player("Bo") })
    expect bo.send(Server.choosing.choose(cup.id, jumping_ahead, cup.player("Ed"))) fails e
      and e.kind is :invalid
    ann.send(cup.choice_call("Hal"))
    expect bo.send(cup.choice_call("Hal")) fails e
      and e.message == "That player has already been chosen."
    cup.choose("Ed Gus")
    expect cup.pairs() == ["Ann v Hal", "Bo v Ed", "Cy v Gus", "Di v Flo"]
  })
}

test "the organizer can quote a guest, but not a member" {
  play(() => {
    (cup, _, _, _) = cup_of_eight()
    expect cup.organizer.send(cup.choice_call("Ed", remark: "Easy.")) fails e
      and e.kind is :forbidden
    cup.choose("Ed Flo")
    cup.organizer.send(cup.choice_call("Gus", remark: "Easy."))
    expect cup.overview().rounds[0].matches.map(it => it.remark) == ["", "", "Easy.", ""]
  })
}

test "if a player and the organizer choose at once, only one choice is made" {
  play(() => {
    (cup, ann, _, _) = cup_of_eight()
    replies =
      race([ann.new_call(cup.choice_call("Ed")), cup.organizer.new_call(cup.choice_call("Flo"))])
    expect replies.count(reply => reply.contains("The turn has moved on")) == 1
    expect cup.pairs() == [if replies[0].status() == 200 { "Ann v Ed" } else { "Ann v Flo" }]
  })
}

test "a choice lasts through a restart, and is made once if it's sent again" {
  play(() => {
    (cup, ann, _, _) = cup_of_eight()
    (same_call, choice) = (ann.with_header("idempotency-key", "k1"), cup.choice_call("Ed"))
    same_call.send(choice)
    restart()
    same_call.send(choice)
    expect cup.pairs() == ["Ann v Ed"]
  })
}

test "only the organizer starts a tournament, and only with the ranking that they saw" {
  play(() => {
    cup = Cup()
    cup.add_guests("Bo")
    expect cup.start() fails e and e.message == "It takes two entrants to start."
    cup.add_guests("Cy")
    out_of_date = cup.start_call()
    ann = cup.enter("Ann")
    expect ann.send(cup.start_call()) fails e and e.kind is :forbidden
    expect cup.organizer.send(out_of_date) fails e
      and e.message.starts_with("The entrants have just changed")
  })
}

test "once it has started, nobody enters, leaves, is ranked or starts it again" {
  play(() => {
    (cup, _, _, _) = cup_of_eight()
    for call in [
      Server.entries.enter(cup.id),
      Server.entries.add_members(cup.id, [cup.member_id("Olga")]),
      Server.entries.add_guest(cup.id, "Ida"),
      Server.entries.withdraw(cup.id, cup.player("Ann")),
      Server.entries.move(cup.id, cup.player("Ann"), none),
      cup.start_call(),
    ] {
      expect cup.organizer.send(call) fails e
        and e.message == "This tournament has already started."
    }
  })
}
