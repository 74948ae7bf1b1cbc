// The diagram, read back from the page.
import test_tabs { BrowserTab, css }
import server/scenarios
import ./club { Cup, semifinals, wait_a_moment }
import ./main { play }

with scenarios

test "the diagram grows round by round, with who chose whom and who regretted it" with test_tabs {
  play(() => {
    cup = Cup()
    cup.add_guests("Ann Bo Cy Di Ed Flo")
    cup.start()
    tab = cup.open_as(cup.organizer)
    expect tab.texts(css(".box .aside"))
      == ["bye", "bye", "choosing", "waiting", "available", "available"]

    // Both underdogs win, but only Cy had a choice to regret.
    cup.organizer.send(cup.choice_call("Flo", remark: "Easy."))
    cup.record(0, :underdog, score: "3–0")
    cup.record(1, :underdog)
    cup.organizer.send(cup.choice_call("Ed", remark: "Easier."))
    wait_a_moment()
    expect tab.texts(css(".box .name")).join(" ") == "Ann Bo Cy Flo Di Ed Ann Ed Bo Flo"
    expect tab.texts(css(".box .seed")).join(" ") == "1 2 3 6 4 5 1 4 2 3"
    expect tab.texts(css(".box .caption")) == ["regrets choosing", "meets", "chose", "meets"]
    expect tab.attribute(css(".box.regret"), "aria-label")
      == "Cy chose Flo: “Easy.” Flo won (3–0) and took rank #3."
    expect tab.texts(css(".beaten .name")) == ["Cy", "Di"]
    expect tab.count(css(".route")) == 4 and tab.count(css(".route.upset")) == 2
    expect tab.texts(css(".current .heading")) == ["Semifinals"]

    cup.record(0, :favorite)
    cup.record(1, :underdog)
    cup.record(0, :underdog)
    wait_a_moment()
    expect tab.texts(css(".crowned")) == ["Flo"]
    expect tab.texts(css("figure > *")) == ["Easy.", "Cy, before losing to Flo"]
  })
}

test "a report isn't drawn as a result until it's confirmed" with test_tabs {
  play(() => {
    (cup, ann, di) = semifinals()
    di.send(cup.report_call(0, :underdog))
    tab = cup.open_as(ann)
    expect tab.texts(css(".box .aside")) == ["reported", "to play"]
    expect tab.count(css(".box.regret")) == 0 and tab.count(css(".beaten")) == 0
  })
}

test "each line leads to its player's next row, and a player's own is marked" with test_tabs {
  play(() => {
    cup = Cup()
    cup.add_guests("Ann Bo")
    cy = cup.enter("Cy")
    cup.start()
    cup.record(0, :underdog)
    tab = cup.open_as(cy)

    // The three columns are 376 wide, and tree_layout.tests works out these heights.
    expect tab.attribute(css(".route.mine"), "d") == "M 340 112 C 358 112 358 79 376 79"
    expect tab.attribute(css(".route:not(.mine)"), "d") == "M 340 22 C 358 22 358 31 376 31"
    expect tab.texts(css(".me .seed")) == ["3", "2"]
    tab.click("Matches")
    expect tab.texts(css(".byes")) == ["Through with a bye: Ann"]
  })
}

// ## On a phone

// Flo upset Cy, who chose her, and then Bo. She meets Ann in the final.
fn at_the_final() -> Cup {
  cup = Cup()
  cup.add_guests("Ann Bo Cy Di Ed Flo")
  cup.start()
  cup.choose("Flo")
  for index in 0..2 { cup.record(index, :underdog) }
  cup.choose("Ed")
  cup.record(0, :favorite)
  cup.record(1, :underdog)
  cup
}

fn open_on_phone(cup: Cup) -> BrowserTab {
  phone = cup.organizer.open_tab("/")
  phone.resize(360, 800)
  phone.visit("/tournaments/{cup.id}")
  phone
}

// Whether all of its width shows, without scrolling sideways.
fn is_in_view(phone: BrowserTab, target: Str) -> Bool {
  (inner, outer) = (phone.bounding_box(target), phone.bounding_box(css(".scroller")))
  outer.x <= inner.x and inner.x + inner.width <= outer.x + outer.width
}

test "on a phone, the first round fills the width" with test_tabs {
  play(() => {
    (cup, _, _) = semifinals()
    phone = open_on_phone(cup)
    expect phone.texts(css(".scroller .name")) == ["Ann", "Di", "Bo", "Cy"]
    expect phone.count(css(".lane")) == 1 and phone.bounding_box(css(".lane")).width == 316.0
    expect not phone.overflows_horizontally(css("html, .scroller"))
  })
}

test "on a phone, the diagram opens at the latest round and scrolls back" with test_tabs {
  play(() => {
    cup = at_the_final()
    phone = open_on_phone(cup)
    expect phone.texts(css(".box .name")).join(" ") == "Ann Bo Cy Flo Di Ed Ann Ed Bo Flo Ann Flo"
    expect phone.count(css(".route")) == 6 and phone.count(css(".route.upset")) == 3
    expect is_in_view(phone, css(".current .lane")) and not is_in_view(phone, css(".box.regret"))
    expect not phone.overflows_horizontally(css("html"))

    cup.record(0, :underdog)
    wait_a_moment()
    expect phone.texts(css(".crowned")) == ["Flo"] and is_in_view(phone, css(".crowned"))
    phone.scroll_by(css(".scroller"), -2000.0, 0.0)
    expect is_in_view(phone, css(".box.regret"))
  })
}

test "the diagram is full size after a phone is turned upright" with test_tabs {
  play(() => {
    phone = open_on_phone(at_the_final())
    phone.resize(844, 390)
    phone.reload()
    expect phone.count(css(".scroller")) == 0
    phone.resize(390, 844)
    expect phone.bounding_box(css(".current .lane")).width == 214.0
    expect is_in_view(phone, css(".current .lane"))
  })
}

test "the longest name doesn't push a phone's screen sideways, at any stage" with test_tabs {
  set_time_limit(2m)
  play(() => {
    (cup, long) = (Cup(), "W".repeat(100))
    cup.add_guests("{long} Bo Cy Di {"M".repeat(100)}")
    phone = open_on_phone(cup)
    var too_wide = List<Text>()
    for stage in ["entering", "playing", "choosing", "won"] {
      match stage {
        "playing" => cup.start()
        "choosing" => cup.record(0, :favorite)
        "won" => {
          cup.choose("Di")
          for index in [0, 1, 0] { cup.record(index, :favorite) }
        }
        else => {}
      }

      for section in ["matches", "timeline"] {
        phone.visit("/tournaments/{cup.id}?show={section}")
        if phone.overflows_horizontally(css("html")) { too_wide.push("{stage} {section}") }
      }
    }

    expect too_wide == []
  })
}
