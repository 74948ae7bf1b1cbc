// Deleting the invitation of someone who has a part in a tournament.
import test_tabs { css }
import server/scenarios { TestClient, anonymous, checkpoint }
import ./account { joined, mailed_code, signed_in }
import ./club { Cup, create_cup, race, restart }
import ./entries
import ./main { play }
import ./people { id_of, invited }
import ./reset
import ./tournaments

with scenarios

// Returns the code in their link.
fn invite(staff: TestClient, name: Str) -> Text {
  since = checkpoint()
  staff.send(Server.people.invite(name, "{name.lower_ascii()}@example.com", :member))
  mailed_code(name, since)
}

fn accept(code: Str) {
  anonymous().send(Server.reset.set_password(code, "a-password"))
}

const advice =
  "Inviting them again at the same address sends a new link, and disabling them stops the old one."

const ivy_has_a_place =
  "Ivy is entered in “Spring Cup”, so their invitation can't be deleted. {advice}"

test "an invitation outlasts its owner's tournament, and a new link gives them their title" {
  play(() => {
    (cup, _, (sam, _), (ada, _)) =
      (Cup(), joined("Ann"), invited("Sam", :staff), invited("Ada", :admin))
    old_code = invite(sam, "Ivy")
    cup.add_members("Ivy Ann")
    (everyone, deleting) =
      (sam.send(Server.people.list()), Server.people.withdraw(id_of(sam, "Ivy")))
    for stage in ["entering", "playing", "won"] {
      if stage == "playing" { cup.start() }
      if stage == "won" { cup.record(0, :favorite) }
      for staff in [sam, ada] { expect cup.send_refused(staff, deleting) == ivy_has_a_place }
      expect sam.send(Server.people.list()) == everyone
    }

    new_code = invite(sam, "Ivy")
    expect accept(old_code) fails _
    accept(new_code)
    shown = signed_in("Ivy").send(Server.tournaments.overview(cup.id))
    expect shown.champion?.player == shown.me and cup.titles_of("Ivy") == 1
  })
}

test "an invitation can be deleted once its owner neither plays nor organizes" {
  play(() => {
    (cup, (sam, _), (ada, _)) = (Cup(), invited("Sam", :staff), invited("Ada", :admin))
    for name in ["Jo", "Kim"] { _ = invite(sam, name) }
    cup.add_members("Jo")
    cup.organizer.send(Server.entries.withdraw(cup.id, cup.player("Jo")))
    sam.send(Server.people.withdraw(id_of(sam, "Jo")))

    deleting = Server.people.withdraw(id_of(sam, "Kim"))
    ada.send(cup.handover_call("Kim"))
    expect cup.send_refused(sam, deleting)
      == "Kim organizes “Spring Cup”, so their invitation can't be deleted. {advice}"
    ada.send(cup.handover_call("Olga"))
    sam.send(deleting)
    expect not sam.send(Server.people.list()).any(person => person.is_invited)
  })
}

test "the refusal names the newest tournament that's in the way" {
  play(() => {
    (ada, _) = invited("Ada", :admin)
    _ = invite(ada, "Ivy")
    spring = Cup()
    summer = create_cup(spring.organizer, "Summer Cup")
    for cup in [summer, spring] { cup.add_members("Ivy") }
    deleting = Server.people.withdraw(id_of(ada, "Ivy"))
    expect spring.send_refused(ada, deleting).starts_with("Ivy is entered in “Summer Cup”")
    ada.send(summer.handover_call("Ivy"))
    expect spring.send_refused(ada, deleting).starts_with("Ivy organizes “Summer Cup”")
    ada.send(summer.handover_call("Olga"))
    summer.organizer.send(summer.delete_call())
    expect spring.send_refused(ada, deleting) == ivy_has_a_place
  })
}

test "staff are told why on the People screen, and disabling does stop the link" with test_tabs {
  play(() => {
    (cup, (sam, _)) = (Cup(), invited("Sam", :staff))
    code = invite(sam, "Ivy")
    cup.add_members("Ivy")
    restart()
    office = sam.open_tab("/people")
    office.click("Delete ivy@example.com")
    expect office.has_text(css("body"), ivy_has_a_place)
    office.click("Disable ivy@example.com")
    expect accept(code) fails _
    expect cup.send_refused(sam, Server.people.withdraw(id_of(sam, "Ivy"))) == ivy_has_a_place
  })
}

test "someone who is entered as their invitation is deleted either keeps both or neither" {
  play(() => {
    (cup, admin) = (Cup(), signed_in("admin"))
    _ = invite(admin, "Ivy")
    ivy_id = id_of(admin, "Ivy")
    replies = race([
      cup.organizer.new_call(Server.entries.add_members(cup.id, [ivy_id])),
      admin.new_call(Server.people.withdraw(ivy_id)),
    ])
    expect replies.count(reply => reply.status() == 200) == 1
    expect cup.overview().entrants.all(seat => seat.name == "Ivy")
  })
}
