// Wherever a name is among other words, it's in one of Unicode's isolates, so that a browser draws
// those words in their order. test/name_order.py checks that Chromium does.
import calls { Edit }
import test_tabs { BrowserTab, css }
import server/scenarios { TestClient, wait }
import ../share/overview { Details }
import ./account { joined, signed_in }
import ./club { Cup, create_cup, wait_a_moment }
import ./entries
import ./main { play }
import ./people { id_of }
import ./tournaments

with scenarios

fn is_hebrew(letter: Char) -> Bool { letter is 'א'..='ת' }

// Whether each Hebrew letter is in an isolate that's closed, or else there are no other words.
fn keeps_its_order(line: Str) -> Bool {
  var depth = 0, has_loose_name = false, has_other_words = false
  for letter in line.chars {
    match letter {
      '\u{2066}'..='\u{2068}' => depth += 1
      '\u{2069}' => depth -= 1
      _ if not is_hebrew(letter) => has_other_words = true
      _ if depth == 0 => has_loose_name = true
      else => {}
    }
  }

  depth == 0 and not (has_loose_name and has_other_words)
}

fn expect_in_order(texts: [Text]) { expect texts.filter(line => not keeps_its_order(line)) == [] }

// Every element that holds only text, and those that run text and elements together.
const lines = "body :not(:has(*)), p, label, .deed, .player, .list > li > div"

fn read_page(tab: BrowserTab) {
  expect_in_order(tab.texts(css(lines)) + [tab.title()])
  if tab.count(css(".box.regret")) == 1 {
    expect_in_order([tab.attribute(css(".box.regret"), "data-tip") else panic("a box has a tip")])
  }
}

fn read_every_screen(cup: Cup, members: [TestClient]) {
  sections = ["diagram", "matches", "standings", "timeline"]
  for member in members {
    tab = member.open_tab("/")
    read_page(tab)
    for address in sections.map(it => Text("/tournaments/{cup.id}?show={it}")) + ["/records"] {
      tab.visit(address)
      read_page(tab)
    }

    tab.close()
  }
}

fn read_after_pressing(cup: Cup, member: TestClient, buttons: [Text]) {
  tab = member.open_tab("/tournaments/{cup.id}?show=matches")
  for button in buttons { tab.click(button) }
  expect tab.count(css("dialog[open]")) == 1
  read_page(tab)
  tab.close()
}

fn renamed(take member: TestClient, name: Str) -> TestClient {
  club.rename(member, name)
  member
}

test "no screen lets a name, a title, a score or a remark reorder what's around it" with test_tabs {
  set_time_limit(3m)
  play(() => {
    cup = Cup()
    olga = renamed(cup.organizer, "אורה")
    details = Details { title: "גביע", description: "" }
    _ = olga.send(Server.tournaments.update(cup.id, Edit.of(cup.overview().details, details)))
    cup.add_guests("בר גל")
    (dana, hila) = (renamed(joined("Ann"), "דנה"), renamed(joined("Hal"), "הילה"))
    cup.add_members("דנה הילה")
    cup.add_guests("זיו חן טל")
    olga.send(Server.entries.move(cup.id, cup.player("דנה"), cup.player("גל")))
    olga.send(Server.entries.withdraw(cup.id, cup.player("טל")))
    olga.send(Server.entries.move(cup.id, cup.player("גל"), cup.player("דנה")))
    everyone = [olga, dana, hila]
    read_every_screen(cup, everyone)
    read_after_pressing(cup, olga, ["Manage", "Delete the tournament"])
    read_after_pressing(cup, olga, ["Manage", "Change the organizer"])

    // Two guests have byes, and Dana is the only one to choose.
    cup.start()
    read_every_screen(cup, everyone)
    for member in [olga, dana] { read_after_pressing(cup, member, ["Choose חן"]) }
    cup.choose("זיו")
    read_every_screen(cup, everyone)
    read_after_pressing(cup, olga, [css("button", text: "Take back choice")])
    read_after_pressing(cup, dana, [css(".own-match button")])
    cup.take_back(0)
    dana.send(cup.choice_call("חן", remark: "קל"))
    dana.send(cup.report_call(0, :underdog, score: "פרישה"))
    read_every_screen(cup, everyone)
    read_after_pressing(cup, olga, ["Confirm reported results"])
    expect olga.send(cup.confirm_listed_call()) == 1
    read_after_pressing(cup, olga, [css("button", text: "Clear")])
    olga.send(cup.clear_call(0))
    cup.record(0, :underdog, score: "פרישה")
    cup.record(1, :favorite)
    read_every_screen(cup, everyone)

    cup.set_limit(1)
    wait(2m)
    for index in [0, 1, 0] { cup.record(index, :underdog) }
    olga.send(cup.handover_call("דנה"))
    club.rename(olga, "אורית")
    read_every_screen(cup, everyone)
  })
}

test "nor do a shortlist, a dispute, the People screen or a refusal" with test_tabs {
  play(() => {
    (cup, admin) = (Cup(), signed_in("admin"))
    members = cup.enter_members()
    for index, name in "אב גד הו זח טי כל מנ סע".split(' ').list() {
      club.rename(members.values()[index], name)
    }

    admin.send(Server.people.invite("עדי", "ivy@example.com", :member))
    other = create_cup(admin, "גביע")
    other.add_members("עדי")
    other.add_guests("אב")
    cup.start()
    cup.save_shortlist(members["Bo"], "מנ")
    read_after_pressing(cup, members["Bo"], ["Edit your shortlist"])
    cup.choose("סע")
    members["Ann"].send(cup.report_call(0, :favorite))
    wait_a_moment()
    expect_in_order([
      cup.send_refused(members["Hal"], cup.report_call(0, :underdog)),
      other.send_refused(members["Ann"], Server.entries.enter(other.id)),
      other.send_refused(admin, Server.people.withdraw(id_of(admin, "Ivy"))),
    ])

    read_every_screen(cup, [members["Hal"]])
    members["Hal"].send(cup.dispute_call(0))
    read_every_screen(cup, [members["Hal"]])
    read_page(admin.open_tab("/people"))
  })
}
