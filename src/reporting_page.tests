// Reporting and confirming, through the page.
import test_tabs { BrowserTab, css }
import server/scenarios { TestClient }
import ./account { joined, signed_in }
import ./club { Cup, ann_v_hal, olga_v_ann, semifinals, wait_a_moment }
import ./main { play }

with scenarios

fn press_own(tab: BrowserTab, label: Str) { tab.click(css(".own-match button", text: label)) }

// Fills in the dialog, and gives the other tabs time to hear of it.
fn save_result(tab: BrowserTab, winner: Str, score: Str) {
  tab.click("{winner} won")
  tab.type("Score, with the winner's first (optional)", score)
  tab.click("Save the result")
  wait_a_moment()
}

test "one player reports, the other confirms, and the organizer records the rest" with test_tabs {
  play(() => {
    (cup, ann_client, di_client) = semifinals()
    (ann, di, desk) = (cup.open_as(ann_client), cup.open_as(di_client), cup.open_as(cup.organizer))
    press_own(di, "Report the result")
    save_result(di, "Di", "3–2")
    expect di.texts(css(".own-match button")) == ["Report again"]
    expect ann.texts(css(".own-match .news")) == ["Di reports that Di won (3–2)."]
    expect ann.is_visible("0 of 2 results confirmed") and ann.count(css(".lost")) == 0

    press_own(ann, "Confirm")
    expect ann.texts(css(".own-match .news")) == ["Di won (3–2) and took rank #1."]
    expect ann.texts(css(".own-match .lost b")) == ["Ann"]
    expect ann.is_visible("1 of 2 results confirmed") and ann.is_visible("Waiting for Bo v Cy.")

    wait_a_moment()
    desk.click("Record results")
    desk.click("Record the result")
    save_result(desk, "Bo", "")
    expect desk.texts(css(".origin"))
      == ["Di was left with Bo", "Olga chose Di for Ann", "Bo was left with Cy"]
    expect desk.texts(css(".match .badge")) == ["To be played", "Regretted", "Confirmed"]
    cup.record(0, :favorite)
    wait_a_moment()
    expect ann.texts(css(".champion h2")) == ["Di"]
    expect ann.is_visible("Entered as #4, and beat Ann, then Bo.")
  })
}

test "a player disputes a report, and makes their own" with test_tabs {
  play(() => {
    (cup, ann, di_client) = semifinals()
    ann.send(cup.report_call(0, :favorite))
    di = cup.open_as(di_client)
    press_own(di, "Dispute")
    expect di.texts(css(".own-match .news")) == ["Ann reported that Ann won, and that's disputed."]
    press_own(di, "Report again")
    save_result(di, "Di", "")
    expect di.texts(css(".own-match .news")) == ["Di reported that Di won, and that's disputed."]
    expect di.texts(css(".own-match .badge")).has("Disputed")
    expect di.texts(css(".own-match button")) == ["Report again"]
    expect cup.open_as(ann).texts(css(".own-match button")) == ["Confirm", "Report again"]
  })
}

test "Confirm is stopped if the report has changed on the screen" with test_tabs {
  play(() => {
    (cup, ann_client, di) = semifinals()
    di.send(cup.report_call(0, :favorite))
    ann = cup.open_as(ann_client)
    di.send(cup.report_call(0, :underdog))
    wait_a_moment()
    press_own(ann, "Confirm")
    expect ann.has_text(css("body"), "has changed since") and cup.fixture(0).status is :reported
  })
}

test "a spectator sees the matches, and no buttons" with test_tabs {
  play(() => {
    (cup, ann, _) = semifinals()
    ann.send(cup.report_call(0, :favorite))
    tab = joined("Mal").open_tab("/tournaments/{cup.id}?show=matches")
    expect tab.count(css(".match")) == 2 and tab.count(css(".match button")) == 0
  })
}

test "an admin confirms, clears and records the organizer's result" with test_tabs {
  play(() => {
    (cup, _) = olga_v_ann()
    cup.record(0, :favorite)
    office = cup.open_as(signed_in("admin"))
    for label in ["Record results", "Confirm"] { office.click(label) }
    expect office.texts(css(".champion h2")) == ["Olga"]
    for label in ["Clear result: Olga v Ann", "Clear it", "Record the result"] {
      office.click(label)
    }

    expect office.is_visible("As an admin, you confirm this by saving it.")
    save_result(office, "Ann", "walkover")
    expect office.texts(css(".champion h2")) == ["Ann"]
  })
}

fn ways_out(cup: Cup) -> List<Text> {
  cup.organizer.open_tab("/tournaments/{cup.id}?show=matches").texts(css(".round .way-out"))
}

test "the organizer's match says who can settle it while it's reported or disputed" with test_tabs {
  play(() => {
    (cup, ann) = olga_v_ann()
    way_out = "This is the organizer's own match. An admin can settle it, unless they're playing in it, or the tournament can be handed over."
    expect ways_out(cup).is_empty()
    cup.record(0, :favorite)
    expect ways_out(cup) == [way_out]
    ann.send(cup.dispute_call(0))
    expect ways_out(cup) == [way_out]
    expect cup.open_as(ann).texts(css(".own-match .way-out")) == [way_out]
    ann.send(cup.confirm_call(0))
    expect ways_out(cup).is_empty()
  })
}

test "a match that the organizer can settle doesn't send anyone to an admin" with test_tabs {
  play(() => {
    cup = Cup()
    (ann, bo, _) = (cup.enter("Ann"), cup.enter("Bo"), cup.enter("Cy"))
    cup.add_guests("Gus")
    cup.start()
    cup.choose("Gus")
    ann.send(cup.report_call(0, :favorite))
    bo.send(cup.report_call(1, :favorite))
    cup.organizer.send(cup.handover_call("Ann"))
    expect ways_out(cup).is_empty()
  })
}

// What's said of Ann's report that Hal won: in the timeline, on Olga's list, on Hal's card, and as
// his own report is refused.
fn accounts_of_report(cup: Cup, hal: TestClient) -> List<Text> {
  desk = cup.open_as(cup.organizer)
  desk.click("Confirm reported results")
  [
    cup.deeds().reversed()[0],
    desk.texts(css(".reported li span")).join("|"),
    cup.open_as(hal).texts(css(".own-match .news")).join("|"),
    cup.send_refused(hal, cup.report_call(0, :underdog)),
  ]
}

test "a score is shown without the spaces around it, and not at all if it's only spaces"
    with test_tabs {
  play(() => {
    (cup, ann, hal) = ann_v_hal()
    for (typed, shown) in [("  3-1 ", " (3-1)"), ("   ", "")] {
      ann.send(cup.report_call(0, :underdog, typed))
      expect accounts_of_report(cup, hal) == [
        "Ann reported that Hal beat Ann{shown}",
        "Hal beat Ann{shown}",
        "Ann reports that Hal won{shown}.",
        "Ann has reported that Hal won{shown}. You can confirm or dispute it.",
      ]
    }
  })
}

test "a score that's only a zero-width space gets brackets on the list and the card alone"
    with test_tabs {
  play(() => {
    (cup, ann, hal) = ann_v_hal()
    ann.send(cup.report_call(0, :underdog, "\u{200b}"))
    expect accounts_of_report(cup, hal) == [
      "Ann reported that Hal beat Ann",
      "Hal beat Ann (\u{200b})",
      "Ann reports that Hal won (\u{200b}).",
      "Ann has reported that Hal won. You can confirm or dispute it.",
    ]
  })
}
