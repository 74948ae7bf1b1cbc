import test_tabs { css, open_tab }
import server/scenarios { anonymous }
import ./account { join_by_form, joined }
import ./main { play }

with scenarios

test "a newcomer joins, creates a tournament and signs out" with test_tabs {
  play(() => {
    tab = open_tab("/")
    join_by_form(tab, "Ann")
    expect tab.is_visible("No tournaments yet")
    tab.click("New tournament")
    tab.type("Name", " ")
    tab.click("Create")
    expect tab.is_visible("Enter a name of up to 80 characters.")
    tab.type("Name", "Spring Cup")
    tab.click("Create")
    tab.click("Tournaments")
    expect tab.texts(css(".tournament h3")) == ["Spring Cup"]
    tab.click("Your menu")
    tab.click("Sign out")
    expect tab.is_visible("Sign in") and not tab.is_visible("Spring Cup")
  })
}

test "members see every tournament, newest first, and visitors see none" {
  play(() => {
    (ann, bo) = (joined("Ann"), joined("Bo"))
    _ = ann.send(Server.tournaments.create(Details { title: "Spring Cup", description: "" }))
    _ = bo.send(Server.tournaments.create(Details { title: "Summer Cup", description: "" }))
    listed = bo.send(Server.tournaments.list())
    expect listed.map(row => "{row.title}, {row.organizer}")
      == ["Summer Cup, Bo", "Spring Cup, Ann"]
    expect anonymous().send(Server.tournaments.list()) fails e and e.kind is :signed_out
  })
}
