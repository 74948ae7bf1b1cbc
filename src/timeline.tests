import calls { Edit }
import test_tabs { css }
import server/scenarios
import ../share/overview { Details }
import ./account { joined, signed_in }
import ./club { Cup, ann_v_hal, rename, restart, semifinals, wait_a_moment }
import ./corrections
import ./entries
import ./main { play }
import ./people
import ./state { empty_state }
import ./tournaments

with scenarios

test "the timeline has every step, including those that were undone" with test_tabs {
  play(() => {
    (cup, ann, di) = semifinals()
    olga = cup.organizer
    ann.send(cup.report_call(0, :favorite, score: "3–1"))
    di.send(cup.dispute_call(0))
    di.send(cup.confirm_call(0))
    olga.send(cup.clear_call(0))
    olga.send(cup.take_back_call(0))
    ann.send(cup.choice_call("Cy"))
    cup.record(0, :underdog)
    olga.send(Server.tournaments.hand_over(cup.id, cup.member_id("Di")))

    tab = cup.open_as(ann)
    tab.click("Timeline")
    expect tab.texts(css(".deed")).reversed() == [
      "Olga created the tournament.",
      "Ann entered the tournament.",
      "Olga entered Bo as a guest.",
      "Olga entered Cy as a guest.",
      "Di entered the tournament.",
      "Olga started the tournament with 4 entrants.",
      "Olga chose Di for Ann.",
      "Ann reported that Ann beat Di (3–1).",
      "Di disputed that Ann beat Di (3–1).",
      "Di confirmed that Ann beat Di (3–1).",
      "Olga cleared the result of Ann v Di.",
      "Olga took back Ann's choice of Di.",
      "Ann chose Cy.",
      "Olga confirmed that Cy beat Ann.",
      "Olga made Di the organizer.",
    ]
  })
}

test "the older entries start where the newest end" with test_tabs {
  play(() => {
    (cup, ann, _) = semifinals()
    for number in 1..=49 { ann.send(cup.report_call(0, :favorite, score: "{number}")) }
    tab = ann.open_tab("/tournaments/{cup.id}?show=timeline")
    expect tab.texts(css(".deed"))[49] == "Olga chose Di for Ann."
    tab.click("Older")
    expect tab.texts(css(".deed")).reversed() == [
      "Olga created the tournament.",
      "Ann entered the tournament.",
      "Olga entered Bo as a guest.",
      "Olga entered Cy as a guest.",
      "Di entered the tournament.",
      "Olga started the tournament with 4 entrants.",
    ]
  })
}

test "an organizer who reopens the entries can't rig the ranking unseen" {
  play(() => {
    cup = Cup()
    (olga, _, _) = (cup.organizer, cup.enter("Ann"), cup.enter("Bo"))
    olga.send(Server.entries.enter(cup.id))
    cup.start()
    olga.send(Server.corrections.reopen_entries(cup.id))
    olga.send(Server.entries.move(cup.id, cup.player("Olga"), cup.player("Ann")))
    olga.send(Server.entries.withdraw(cup.id, cup.player("Ann")))
    cup.start()
    expect cup.deeds()[4..] == [
      "Olga started the tournament with 3 entrants",
      "Olga reopened the entries",
      "Olga moved Olga from #3 to #1",
      "Olga removed Ann from #2",
      "Olga started the tournament with 2 entrants",
    ]
  })
}

test "entries and edits are recorded, unless they change nothing" {
  play(() => {
    cup = Cup()
    (olga, ann, _, _) = (cup.organizer, cup.enter("Ann"), joined("Bo"), joined("Cy"))
    everyone = ["Bo", "Ann", "Cy", "Bo"].map(name => cup.member_id(name))
    leaving = Server.entries.withdraw(cup.id, cup.player("Ann"))
    plate = Details { title: "Plate", description: "On Sundays" }
    for _ in 0..2 { olga.send(Server.entries.add_members(cup.id, everyone)) }
    for _ in 0..2 {
      olga.send(Server.entries.move(cup.id, cup.player("Bo"), none))
      ann.send(leaving)
      _ = olga.send(Server.tournaments.update(cup.id, Edit.of(cup.overview().details, plate)))
    }

    expect cup.deeds() == [
      "Olga created the tournament",
      "Ann entered the tournament",
      "Olga entered Bo, Cy",
      "Olga moved Bo from #2 to #3",
      "Ann withdrew from #1",
      "Olga renamed “Spring Cup” to “Plate”",
      "Olga edited the description",
    ]
  })
}

test "a second dispute, or a handover to the organizer, is accepted and adds nothing" {
  is_handover = each(false, true)
  play(() => {
    (cup, ann, hal) = ann_v_hal()
    ann.send(cup.report_call(0, :favorite))
    hal.send(cup.dispute_call(0))
    before = cup.overview()
    if is_handover {
      cup.organizer.send(cup.handover_call("Olga"))
    } else {
      hal.send(cup.dispute_call(0))
    }

    expect cup.deeds()[4..] == ["Ann reported that Ann beat Hal", "Hal disputed that Ann beat Hal"]
    expect cup.overview() == before and before.is_organizer and cup.statuses() == [:disputed]
  })
}

test "someone who is removed can see who did it, before the start" with test_tabs {
  play(() => {
    cup = Cup()
    ann = cup.enter("Ann")
    cup.organizer.send(Server.entries.withdraw(cup.id, cup.player("Ann")))
    expect cup.open_as(ann).texts(css(".deed")).first() == "Olga removed Ann from #1."
  })
}

test "an open page shows the whole timeline at every stage" with test_tabs {
  play(() => {
    cup = Cup()
    tab = joined("Mal").open_tab("/tournaments/{cup.id}?show=timeline")
    for step in 0..6 {
      match step {
        0 => {}
        1 => cup.add_guests("Ann Bo")
        2 | 4 => cup.start()
        3 => cup.organizer.send(Server.corrections.reopen_entries(cup.id))
        else => cup.record(0, :favorite)
      }

      wait_a_moment()
      expect tab.texts(css(".deed")).reversed() == cup.deeds().map(deed => "{deed}.")
    }
  })
}

// ## Names that change

// The last few entries on the page, with the oldest first.
fn latest(cup: Cup, count: Int) -> List<Text> {
  tab = cup.organizer.open_tab("/tournaments/{cup.id}?show=timeline")
  tab.texts(css(".deed"))[..count].reversed()
}

test "an entry begins with the name that its maker had then" with test_tabs {
  play(() => {
    (cup, ann, hal) = ann_v_hal()
    hal.send(cup.report_call(0, :underdog, "3-0"))
    ann.send(cup.dispute_call(0))
    rename(ann, "Ann B")
    rename(hal, "Ann")
    for _ in 0..2 {
      expect latest(cup, 2) == [
        "Hal (now Ann) reported that Hal beat Ann (3-0).",
        "Ann (now Ann B) disputed that Hal beat Ann (3-0).",
      ]

      restart()
    }

    rename(hal, "Hal")
    expect latest(cup, 2)[0] == "Hal reported that Hal beat Ann (3-0)."
  })
}

test "an automatic choice's entry has the name from when it was made" with test_tabs {
  play(() => {
    cup = Cup()
    bo = cup.enter_members()["Bo"]
    cup.set_limit(1)
    cup.start()
    cup.save_shortlist(bo, "Ed")
    rename(bo, "Bob")
    scenarios.wait(70s)
    rename(bo, "Robert")
    rename(cup.organizer, "Bob")
    expect latest(cup, 2) == [
      "Olga (now Bob) gave Hal to Ann by standing instruction, since time ran out.",
      "Bob (now Robert) chose Ed from a shortlist.",
    ]
  })
}

test "an entry keeps the name of someone whose invitation has been deleted" with test_tabs {
  play(() => {
    (cup, admin) = (Cup(), signed_in("admin"))
    admin.send(Server.people.invite("Kim", "kim@example.com", :member))
    cup.add_guests("Ann Bo Cy Di")
    cup.set_limit(1)
    cup.start()
    admin.send(cup.handover_call("Kim"))
    scenarios.wait(70s)
    admin.send(cup.handover_call("Olga"))
    admin.send(Server.people.withdraw(cup.member_id("Kim")))
    expect latest(cup, 2)[0].starts_with("Kim (now Former member) gave Di to Ann")
  })
}

test "an entry that an earlier release saved has its maker's name of today" {
  var db = empty_state()
  db.names.put("hal", "Hal B")
  shown = entry(db, "1", Event { at: Moment.epoch(), actor_id: "hal", deed: "withdrew from #2" })
  expect shown.actor == "Hal B" and shown.new_name is none
}
