import test_tabs { css, open_tab }
import server/scenarios { anonymous }
import ./account { join_by_form, joined, signed_in }
import ./club { Cup, create_cup, semifinals, wait_a_moment }
import ./main { play }
import ./people { invited }
import ./entries

with scenarios

test "a newcomer joins, creates a tournament and signs out" with test_tabs {
  play(() => {
    tab = open_tab("/")
    join_by_form(tab, "Ann")
    expect tab.is_visible("No tournaments yet")
    tab.click("New tournament")
    tab.type("Name", " ")
    tab.click("Create")
    expect tab.is_visible("Enter a name of up to 80 characters.")
    tab.type("Name", "Spring Cup")
    tab.click("Create")
    tab.click("Tournaments")
    expect tab.texts(css(".tournament h3")) == ["Spring Cup"]
    tab.click("Your menu")
    tab.click("Sign out")
    expect tab.is_visible("Sign in") and not tab.is_visible("Spring Cup")
  })
}

test "members see every tournament, newest first, and visitors see none" {
  play(() => {
    (ann, bo) = (joined("Ann"), joined("Bo"))
    _ = create_cup(ann, "Spring Cup")
    _ = create_cup(bo, "Summer Cup")
    listed = bo.send(Server.tournaments.list())
    expect listed.map(row => "{row.title}, {row.organizer}")
      == ["Summer Cup, Bo", "Spring Cup, Ann"]
    expect anonymous().send(Server.tournaments.list()) fails e and e.kind is :signed_out
  })
}

test "the organizer renames a tournament, reopens its entries and deletes it" with test_tabs {
  play(() => {
    cup = Cup()
    cup.add_guests("Ann Bo")
    cup.start()
    desk = cup.open_as(cup.organizer)
    for label in ["Manage", "Edit the details"] { desk.click(label) }
    desk.type("Name", "Autumn Plate")
    desk.click("Save")
    expect desk.texts(css("h1")) == ["Autumn Plate"]
    for label in ["Manage", "Reopen the entries"] { desk.click(label) }
    expect desk.is_visible("Add guest")
    for label in ["Manage", "Delete the tournament", "Delete it"] { desk.click(label) }
    expect desk.is_visible("No tournaments yet")
    desk.visit("/tournaments/{cup.id}")
    expect desk.is_visible("There's no such tournament. It may have been deleted.")
  })
}

test "an admin hands a tournament over, and its old organizer loses their say" with test_tabs {
  play(() => {
    (cup, ann) = (Cup(), joined("Ann"))
    office = cup.open_as(signed_in("admin"))
    office.click("Manage")
    expect not office.is_visible("Delete the tournament")
    office.click("Change the organizer")
    office.type("New organizer", "An")
    office.click("Ann")
    office.click("Hand it over")
    expect office.is_visible("0 entrants · Organized by Ann")

    (olga, details) = (cup.organizer, cup.overview().details)
    expect not cup.open_as(olga).is_visible("Manage")
    expect olga.send(Server.tournaments.update(cup.id, Edit.of(details, details))) fails e
      and e.kind is :forbidden
    expect olga.send(Server.tournaments.hand_over(cup.id, cup.member_id("Olga"))) fails e
      and e.kind is :forbidden
    expect olga.send(cup.delete_call()) fails e and e.kind is :forbidden
    ann.send(cup.delete_call())
  })
}

test "a tournament can't be handed to someone who has been disabled" {
  play(() => {
    (cup, (_, leaver_id)) = (Cup(), invited("leaver"))
    signed_in("admin").send(Server.people.set_disabled(leaver_id, true))
    expect cup.organizer.send(Server.tournaments.hand_over(cup.id, leaver_id)) fails e
      and e.message == "That member's account has been disabled."
  })
}

test "a member's new name shows in their tournaments" with test_tabs {
  play(() => {
    cup = Cup()
    tab = cup.enter("Ann").open_tab("/account")
    tab.type("Your name", "Ann Lee")
    tab.click("Change name")
    expect cup.overview().entrants[0].name == "Ann Lee"
  })
}

test "a tournament that looked empty isn't deleted once someone has entered" with test_tabs {
  play(() => {
    (cup, ann) = (Cup(), joined("Ann"))
    desk = cup.open_as(cup.organizer)
    for label in ["Manage", "Delete the tournament"] { desk.click(label) }
    ann.send(Server.entries.enter(cup.id))
    wait_a_moment()
    desk.click("Delete it")
    expect ann.send(Server.tournaments.list()).size == 1
    expect desk.has_text(css("body"), "has changed since")
    for label in ["Manage", "Delete the tournament", "Delete it"] { desk.click(label) }
    expect desk.is_visible("No tournaments yet")
  })
}

test "a Delete that arrives late goes through only if nothing has happened since" with test_tabs {
  meanwhile = each("nothing", "result", "correction", "edit")
  play(() => {
    (cup, ann, _) = semifinals()
    (olga, details) = (cup.organizer, cup.overview().details)
    desk = cup.open_as(olga)
    desk.set_network(:late_request(5s))
    for label in ["Manage", "Delete the tournament", "Delete it"] { desk.click(label) }
    match meanwhile {
      "result" => ann.send(cup.report_call(0, :favorite))
      "correction" => olga.send(cup.take_back_call(0))
      "edit" => {
        change = Edit.of(details, Details { ..details, title: "Keep this" })
        _ = olga.send(Server.tournaments.update(cup.id, change))
      }
      else => {}
    }

    desk.set_network(:ok)
    scenarios.wait(10s)
    expect ann.send(Server.tournaments.list()).is_empty() == (meanwhile == "nothing")
  })
}
