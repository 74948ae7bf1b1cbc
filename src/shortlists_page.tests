// Making a shortlist, through the page.
import test_tabs { BrowserTab, css }
import server/scenarios
import ./club { Cup, started_cup, wait_a_moment }
import ./main { play }

with scenarios

fn listed(tab: BrowserTab) -> List<Text> { tab.texts(css(".shortlist .listed")) }

test "only those whose turn is to come are offered one, and told how many names it takes"
    with test_tabs {
  play(() => {
    (cup, members) = started_cup()
    for other in [members["Ann"], members["Di"], members["Ed"], cup.organizer] {
      expect cup.open_as(other).count(css(".shortlist")) == 0
    }

    (bo, cy) = (cup.open_as(members["Bo"]), cup.open_as(members["Cy"]))
    expect bo.is_visible("2 names are sure to be enough.")
    expect cy.is_visible("3 names are sure to be enough.")

    cup.save_shortlist(members["Cy"], "Gil Hal")
    cup.choose("Hal")
    wait_a_moment()
    expect bo.count(css(".shortlist")) == 0 and listed(cy) == ["#7 Gil", "#8 Hal Taken"]
    expect cy.is_visible("2 names are sure to be enough, not counting any that are taken.")
  })
}

test "a member saves, reorders and removes a shortlist on a phone" with test_tabs {
  set_time_limit(2m)
  play(() => {
    cup = Cup()
    bo = cup.enter_members(2)["Bo"]
    cup.add_guests("Cy Di Ed {"W".repeat(100)} Gil Hal")
    cup.start()
    phone = cup.open_as(bo)
    phone.resize(390, 844)
    phone.click("Make a shortlist")
    for name in ["Hal", "Ed", "Gil"] { phone.click("List {name}") }
    expect not phone.overflows_horizontally(css("html, dialog"))
    phone.click("Save")
    expect listed(phone) == ["#8 Hal", "#5 Ed", "#7 Gil"]

    phone.click("Edit your shortlist")
    phone.click("Remove Ed")
    for key in ["space", "arrowup", "space"] { phone.press_in("Move Gil", key) }
    phone.click("Save")
    expect cup.shortlist_of(bo) == "Gil Hal"

    for button in ["Edit your shortlist", "Remove all", "Save"] { phone.click(button) }
    expect phone.is_visible("Make a shortlist") and cup.shortlist_of(bo) == ""
  })
}
