import test_tabs { css }
import server/scenarios
import ./account { signed_in }
import ./club { Cup, olga_v_ann, semifinals }
import ./main { play }
import ./tournaments

with scenarios

test "the organizer works back from a wrong result to a wrong choice" with test_tabs {
  play(() => {
    (cup, _, _) = semifinals()
    cup.record(0, :underdog)
    cup.record(1, :favorite)
    desk = cup.open_as(cup.organizer)
    desk.click("Matches")
    expect desk.texts(css(".round h2")) == ["Final", "Semifinals"]
    for pair in ["Ann v Di", "Bo v Cy"] {
      expect not desk.is_visible("Take back choice: Ann v Di")
      desk.click("Clear result: {pair}")
      desk.click("Clear it")
      expect desk.texts(css(".round h2")) == ["Semifinals"]
    }

    desk.click("Take back choice: Ann v Di")
    desk.click("Take it back")
    expect desk.is_visible("Ann is choosing") and cup.pairs().is_empty()
  })
}

test "a player can't undo anything" {
  play(() => {
    (cup, ann, di) = semifinals()
    expect not ann.send(Server.tournaments.overview(cup.id)).rounds[0].matches[0].may_take_back
    di.send(cup.report_call(0, :underdog))
    expect not ann.send(Server.tournaments.overview(cup.id)).rounds[0].matches[0].may_clear
    seen = Seen.of(cup.fixture(0))
    for call in [
      Server.corrections.take_back_choice(cup.id, seen),
      Server.corrections.clear_result(cup.id, seen),
      Server.corrections.reopen_entries(cup.id),
    ] {
      expect ann.send(call) fails e and e.message == "Only the organizer can do that."
    }
  })
}

test "nothing is undone once something has been built on it" {
  play(() => {
    (cup, ann, _) = semifinals()
    olga = cup.organizer
    expect olga.send(Server.corrections.reopen_entries(cup.id)) fails e
      and e.message.starts_with("Play has begun")

    // Bo and Cy only meet because of Ann's choice.
    cup.record(1, :favorite)
    unplayed = Seen.of(cup.fixture(0))
    expect olga.send(Server.corrections.take_back_choice(cup.id, unplayed)) fails e
      and e.message.starts_with("Only the latest choice")

    cup.record(0, :favorite)
    expect olga.send(Server.corrections.clear_result(cup.id, unplayed)) fails e
      and e.code == "changed_elsewhere"
    ann.send(cup.report_call(0, :favorite))
    played = Seen.of(cup.overview().rounds[0].matches[0].fixture)
    expect olga.send(Server.corrections.clear_result(cup.id, played)) fails e
      and e.message.starts_with("A later round")
  })
}

const nothing_to_clear = "That match has no result to clear."

test "clearing a match that has no result is refused, and adds nothing" {
  play(() => {
    cup = Cup()
    (_, _) = (cup.enter("Ann"), cup.enter("Bo"))
    cup.start()
    expect cup.send_refused(cup.organizer, cup.clear_call(0)) == nothing_to_clear
  })
}

test "the organizer's own match can't be cleared before it has a result" {
  play(() => {
    (cup, _) = olga_v_ann()
    for member in [copy cup.organizer, signed_in("admin")] {
      expect cup.send_refused(member, cup.clear_call(0)) == nothing_to_clear
    }
  })
}

test "entries can be reopened for a latecomer until the first choice" {
  play(() => {
    cup = Cup()
    cup.add_guests("Ann Bo")
    cup.start()
    cup.organizer.send(Server.corrections.reopen_entries(cup.id))
    cup.add_guests("Cy")
    cup.start()
    expect cup.pairs() == ["Bo v Cy"]
  })
}
