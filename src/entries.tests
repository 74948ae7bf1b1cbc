import server/scenarios
import ./account { joined }
import ./club { Cup }
import ./main { play }

with scenarios

fn entrants(cup: Cup) -> List<Text> {
  cup.overview().entrants.map(seat => "{seat.rank} {seat.name}")
}

test "members enter and withdraw themselves, and the organizer ranks them" {
  play(() => {
    cup = Cup()
    (ann, _) = (cup.enter("Ann"), cup.enter("Bo"))
    cup.add_guests("Cy")
    ann.send(Server.entries.enter(cup.id, [cup.member_id("Ann")]))
    cup.organizer.send(Server.entries.move(cup.id, cup.player("Cy"), cup.player("Ann")))
    expect entrants(cup) == ["1 Cy", "2 Ann", "3 Bo"]
    ann.send(Server.entries.withdraw(cup.id, cup.player("Ann")))
    expect entrants(cup) == ["1 Cy", "2 Bo"]
  })
}

test "a member can't rank anyone, or enter or remove someone else" {
  play(() => {
    cup = Cup()
    (_, bo, _) = (cup.enter("Ann"), cup.enter("Bo"), joined("Cy"))
    for call in [
      Server.entries.move(cup.id, cup.player("Bo"), cup.player("Ann")),
      Server.entries.enter(cup.id, [cup.member_id("Cy")]),
      Server.entries.add_guest(cup.id, "Di"),
      Server.entries.withdraw(cup.id, cup.player("Ann")),
    ] {
      expect bo.send(call) fails e and e.message == "Only the organizer can do that."
    }
  })
}

test "an entrant has to be a real member, or a guest with a name of their own" {
  play(() => {
    cup = Cup()
    _ = cup.enter("Zoë")
    expect cup.organizer.send(Server.entries.enter(cup.id, ["nobody"])) fails e
      and e.message == "That person isn't a member."
    expect cup.organizer.send(Server.entries.add_guest(cup.id, " ZOË ")) fails e
      and e.message == "Someone with that name has already entered."
  })
}
