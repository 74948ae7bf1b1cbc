import test_tabs { css }
import server/scenarios
import ./account { joined, signed_in }
import ./club { Cup }
import ./main { play }
import ./people { invited }

with scenarios

fn entrants(cup: Cup) -> List<Text> {
  cup.overview().entrants.map(seat => "{seat.rank} {seat.name}")
}

test "members enter and withdraw themselves, and the organizer ranks them" {
  play(() => {
    cup = Cup()
    (ann, _) = (cup.enter("Ann"), cup.enter("Bo"))
    cup.add_guests("Cy")
    ann.send(Server.entries.enter(cup.id))
    cup.organizer.send(Server.entries.move(cup.id, cup.player("Cy"), cup.player("Ann")))
    expect entrants(cup) == ["1 Cy", "2 Ann", "3 Bo"]
    ann.send(Server.entries.withdraw(cup.id, cup.player("Ann")))
    expect entrants(cup) == ["1 Cy", "2 Bo"]
  })
}

test "a member can't rank anyone, or enter or remove someone else" {
  play(() => {
    cup = Cup()
    (_, bo, _) = (cup.enter("Ann"), cup.enter("Bo"), joined("Cy"))
    for call in [
      Server.entries.move(cup.id, cup.player("Bo"), cup.player("Ann")),
      Server.entries.add_members(cup.id, [cup.member_id("Cy")]),
      Server.entries.add_guest(cup.id, "Di"),
      Server.entries.withdraw(cup.id, cup.player("Ann")),
    ] {
      expect bo.send(call) fails e and e.message == "Only the organizer can do that."
    }
  })
}

test "an entrant has to be a real member, or a guest with a name of their own" {
  play(() => {
    cup = Cup()
    _ = cup.enter("Zoë")
    expect cup.organizer.send(Server.entries.add_members(cup.id, ["nobody"])) fails e
      and e.message == "That person isn't a member."
    expect cup.organizer.send(Server.entries.add_guest(cup.id, " ZOË ")) fails e
      and e.message == "Someone with that name has already entered."
  })
}

test "the organizer fills the ranking, and sees who would have the byes" with test_tabs {
  play(() => {
    (cup, _) = (Cup(), joined("Ann"))
    tab = cup.open_as(cup.organizer)
    expect tab.is_visible("Nobody has entered yet.")
    tab.type("Club members", "an")
    tab.click("Ann")
    tab.click("Add members")
    for name in ["Bo", "Cy", "Di", "Ed", "Flo"] {
      tab.type("Guest's name", name)
      tab.click("Add guest")
    }

    expect tab.is_visible("6 entrants will play 3 rounds, with 2 byes in the first.")
    expect tab.texts(css(".entrant .badge"))
      == ["Bye", "Bye", "Chooses", "Gets who's left", "Underdog", "Underdog"]
    tab.click("Remove Bo")
    tab.click("Remove Ed")
    expect tab.texts(css(".entrant .player")) == ["#1 Ann", "#2 Cy", "#3 Di", "#4 Flo"]
    expect tab.is_visible("4 entrants will play 2 rounds, with no byes.")
  })
}

test "a move shows at once for the organizer, and then on a member's screen" with test_tabs {
  play(() => {
    cup = Cup()
    cup.add_guests("Bo Cy")
    ann = cup.open_as(joined("Ann"))
    ann.click("Enter this tournament")
    expect ann.is_visible("You're in, ranked #3") and not ann.is_visible("Add guest")

    desk = cup.open_as(cup.organizer)
    desk.set_network(:late_request(3s))
    desk.click("Move Ann")
    for key in ["up", "up", "enter"] { desk.press(key) }
    expect desk.texts(css(".entrant .player")) == ["#1 Ann", "#2 Bo", "#3 Cy"]
    desk.set_network(:ok)
    scenarios.wait(5s)
    expect ann.is_visible("You're in, ranked #1")
    ann.click("Withdraw")
    expect ann.texts(css(".entrant .player")) == ["#1 Bo", "#2 Cy"]
  })
}

test "someone who has left isn't offered, and isn't left nameless in a ranking" {
  play(() => {
    (cup, admin, (_, leaver_id)) = (Cup(), signed_in("admin"), invited("leaver"))
    admin.send(Server.people.set_disabled(leaver_id, true))
    admin.send(Server.people.invite("Ivy", "ivy@example.com", :member))
    ivy_id = cup.member_id("Ivy")
    cup.organizer.send(Server.entries.add_members(cup.id, [ivy_id]))
    expect admin.send(Server.people.withdraw(ivy_id)) fails e and e.kind is :invalid
    expect entrants(cup) == ["1 Ivy"]
    cup.organizer.send(Server.entries.withdraw(cup.id, :member(ivy_id)))
    admin.send(Server.people.withdraw(ivy_id))
    expect cup.organizer.send(Server.account.members()).map(it => it.name) == ["Admin", "Olga"]
  })
}
