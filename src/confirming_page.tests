// Confirming a round's reported results in one go, through the page.
import test_tabs { BrowserTab, css }
import server/scenarios { TestClient }
import ../share/overview { Status }
import ./club { Cup, quarterfinals, timed_cup, wait_a_moment }
import ./main { play }
import ./people { invited }

with scenarios

const button = "Confirm reported results"

fn has_button(tab: BrowserTab) -> Bool {
  wait_a_moment()
  tab.count(css(".spotlight button", text: button)) == 1
}

fn open_list(tab: BrowserTab) {
  expect has_button(tab)
  tab.click(button)
}

fn lines(tab: BrowserTab) -> List<Text> { tab.texts(css(".reported li span")) }

fn is_told(tab: BrowserTab, news: Str) -> Bool { tab.has_text(css(".toasts"), news) }

// The first players each report their own win, 3-0.
fn report_wins(cup: Cup, members: Map<Text, TestClient>, count: Int) {
  for index, name in members.keys()[..count] {
    members[name].send(cup.report_call(index, :favorite, "3-0"))
  }
}

test "the organizer reads the list, cancels, and then confirms it" with test_tabs {
  play(() => {
    (cup, members) = quarterfinals()
    olga = cup.open_as(cup.organizer)
    expect not has_button(olga)
    members["Ann"].send(cup.report_call(0, :favorite, "3-1"))
    members["Gil"].send(cup.report_call(1, :underdog, "3-2"))
    members["Cy"].send(cup.report_call(2, :favorite))
    members["Flo"].send(cup.dispute_call(2))
    (before, earlier) = (cup.overview(), cup.deeds().size)
    open_list(olga)
    expect lines(olga) == ["Ann beat Hal (3-1)", "Gil beat Bo (3-2)"]
    expect olga.texts(css(".reported li small")) == ["Reported by Ann", "Reported by Gil"]
    olga.click("Cancel")
    expect lines(olga) == [] and cup.overview() == before

    open_list(olga)
    olga.click("Confirm 2 results")
    expect is_told(olga, "2 results were confirmed.") and not is_told(olga, "left")
    expect cup.deeds()[earlier..]
      == ["Olga confirmed that Ann beat Hal (3-1)", "Olga confirmed that Gil beat Bo (3-2)"]
    expect cup.statuses() == [:confirmed, :confirmed, :disputed, :unplayed]
    expect lines(olga) == [] and not has_button(olga)
    expect olga.is_visible("2 of 4 results confirmed")
  })
}

test "the list stays as it was opened, and what has changed since is left" with test_tabs {
  play(() => {
    (cup, members) = quarterfinals()
    report_wins(cup, members, 3)
    olga = cup.open_as(cup.organizer)
    open_list(olga)
    members["Hal"].send(cup.dispute_call(0))
    members["Bo"].send(cup.report_call(1, :favorite, "3-1"))
    members["Di"].send(cup.report_call(3, :favorite))
    wait_a_moment()
    expect lines(olga) == ["Ann beat Hal (3-0)", "Bo beat Gil (3-0)", "Cy beat Flo (3-0)"]
    olga.click("Confirm 3 results")
    expect is_told(olga, "1 result was confirmed. 2 were left, since they had changed.")
    expect cup.statuses() == [:disputed, :reported, :confirmed, :reported]
    open_list(olga)
    expect lines(olga) == ["Bo beat Gil (3-1)", "Di beat Ed"]
  })
}

test "a result that its loser confirms meanwhile isn't confirmed twice" with test_tabs {
  play(() => {
    (cup, members) = quarterfinals()
    report_wins(cup, members, 2)
    (olga, earlier) = (cup.open_as(cup.organizer), cup.deeds().size)
    open_list(olga)
    members["Hal"].send(cup.confirm_call(0))
    olga.click("Confirm 2 results")
    expect is_told(olga, "1 result was confirmed. 1 was left, since it had changed.")
    expect cup.statuses() == [:confirmed, :confirmed, :unplayed, :unplayed]
    expect cup.deeds()[earlier..]
      == ["Hal confirmed that Ann beat Hal (3-0)", "Olga confirmed that Bo beat Gil (3-0)"]
  })
}

test "the button is there while players choose, and the list outlasts their turns" with test_tabs {
  play(() => {
    (cup, members) = timed_cup()
    cup.choose("Hal")
    members["Hal"].send(cup.report_call(0, :favorite))
    olga = cup.open_as(cup.organizer)
    expect olga.is_visible("Bo is choosing")
    open_list(olga)
    cup.choose("Gil Flo")
    wait_a_moment()
    expect lines(olga) == ["Ann beat Hal"]
    expect olga.texts(css(".reported li small")) == ["Reported by Hal"]
    olga.click("Confirm 1 result")
    expect is_told(olga, "1 result was confirmed.") and cup.fixture(0).status is :confirmed
  })
}

test "only the organizer has the button, and it goes with a handover" with test_tabs {
  play(() => {
    ((cup, members), (ada_client, _)) = (quarterfinals(), invited("Ada", :admin))
    report_wins(cup, members, 1)
    (olga, ada) = (cup.open_as(cup.organizer), cup.open_as(ada_client))
    for name in ["Ann", "Hal", "Bo"] { expect not has_button(cup.open_as(members[name])) }
    expect not has_button(ada)

    open_list(olga)
    ada_client.send(cup.handover_call("Ada"))
    wait_a_moment()
    olga.click("Confirm 1 result")
    expect olga.is_visible("Nothing was confirmed, since someone else is the organizer now.")
    expect cup.fixture(0).status is :reported and not has_button(olga)

    open_list(ada)
    ada.click("Confirm 1 result")
    expect cup.deeds().last() == "Ada confirmed that Ann beat Hal (3-0)"
  })
}

test "a press whose reply is lost still says what it confirmed" with test_tabs {
  play(() => {
    (cup, members) = quarterfinals()
    report_wins(cup, members, 4)
    (olga, earlier) = (cup.open_as(cup.organizer), cup.deeds().size)
    open_list(olga)
    olga.set_network(:lost_reply(1), only: "/_calls/reporting/confirm_listed")
    olga.click("Confirm 4 results")
    expect test_tabs.becomes_true(30s, () => is_told(olga, "4 results were confirmed."))
    expect cup.deeds().size == earlier + 4 and cup.chooser() == "Ann"
  })
}

// In each of the 64 matches, a member has reported their win over a guest.
fn largest_round() -> Cup {
  cup = Cup()
  members = List.filled_by(64, index => cup.enter("M{index + 1}"))
  guests = List.filled_by(64, index => Text("G{index + 1}"))
  cup.add_guests(guests.join(" "))
  cup.start()
  cup.choose(guests[..63].join(" "))
  for index, member in members { member.send(cup.report_call(index, :favorite, "3-0")) }
  cup
}

fn is_on_screen(phone: BrowserTab, target: Str) -> Bool {
  box = phone.bounding_box(target)
  box.x >= 0.0 and box.x + box.width <= 360.0 and box.y >= 0.0 and box.y + box.height <= 640.0
}

test "on a phone, the organizer reads 64 results and confirms them" with test_tabs {
  set_time_limit(5m)
  play(() => {
    cup = largest_round()
    phone = cup.open_as(cup.organizer)
    phone.resize(360, 640)
    expect is_on_screen(phone, css("button", text: button))
    open_list(phone)
    expect lines(phone) == List.filled_by(64, i => Text("M{i + 1} beat G{i + 1} (3-0)"))
    (first, last) = (css(".reported li:first-child"), css(".reported li:last-child"))
    expect is_on_screen(phone, first) and is_on_screen(phone, "Confirm 64 results")
    phone.scroll_by(css(".reported ol"), 0.0, 10_000.0)
    expect is_on_screen(phone, last) and is_on_screen(phone, "Confirm 64 results")
    expect not phone.bounding_box(last).overlaps(phone.bounding_box(css(".reported footer")))
    expect not phone.overflows_horizontally(css("html, .reported, .reported ol"))

    phone.click("Confirm 64 results")
    expect is_told(phone, "64 results were confirmed.") and phone.is_visible("M1 is choosing")
    expect cup.statuses() == List.filled(64, Status.confirmed)
  })
}
