// A player can't report over their opponent, unless the match is disputed.
import test_tabs { BrowserTab, css }
import server/scenarios
import ./club { ann_v_hal, olga_v_ann, race, to_do_of, wait_a_moment }
import ./main { play }
import ./people { invited }

with scenarios

const ann_has_reported = "Ann has reported that Ann won (3-0). You can confirm or dispute it."

fn save_own_win(hal: BrowserTab) {
  hal.click("Hal won")
  hal.click("Save the result")
}

test "a player whose form was open is told of their opponent's report at each press"
    with test_tabs {
  has_heard = each(true, false)
  play(() => {
    (cup, ann, hal_client) = ann_v_hal()
    (olga, hal) = (cup.organizer, cup.open_as(hal_client))
    hal.click("Report the result")
    if not has_heard { hal.set_network(:offline) }
    ann.send(cup.report_call(0, :favorite, "3-0"))
    wait_a_moment()
    hal.set_network(:ok)
    for _ in 0..2 {
      save_own_win(hal)
      expect hal.has_text(css("dialog[open]"), ann_has_reported)
      wait_a_moment()
    }

    expect cup.send_refused(hal_client, cup.report_call(0, :underdog)) == ann_has_reported
    expect cup.deeds()[4..] == ["Ann reported that Ann beat Hal (3-0)"]
    desk = cup.open_as(olga)
    desk.click("Confirm reported results")
    expect desk.texts(css(".reported li span")) == ["Ann beat Hal (3-0)"]

    for label in ["Cancel", "Dispute", "Report again"] { hal.click(label) }
    save_own_win(hal)
    expect hal.texts(css(".news")) == ["Hal reported that Hal won, and that's disputed."]
    expect not cup.open_as(olga).is_visible("Confirm reported results")
    expect to_do_of(olga) == "Settle a dispute"
  })
}

test "a report is refused even if it agrees, but its maker or a referee can replace one" {
  play(() => {
    (cup, ann, hal) = ann_v_hal()
    ann.send(cup.report_call(0, :favorite, "3-0"))
    for score in ["3-0", "3-2"] {
      expect cup.send_refused(hal, cup.report_call(0, :favorite, score)) == ann_has_reported
    }

    ann.send(cup.report_call(0, :favorite, "3-1"))
    expect cup.fixture(0).score == "3-1"
    cup.record(0, :underdog)
    expect cup.overview().champion?.name == "Hal"
  })
}

test "an organizer can't report over their own opponent, and an admin can" {
  play(() => {
    ((cup, ann), (ada, _)) = (olga_v_ann(), invited("Ada", :admin))
    ann.send(cup.report_call(0, :underdog))
    expect cup.send_refused(cup.organizer, cup.report_call(0, :favorite))
      == "Ann has reported that Ann won. You can confirm or dispute it."
    ada.send(cup.report_call(0, :favorite))
    expect cup.overview().champion?.name == "Olga"
  })
}

test "of two players who report at once, one is told what the other said" {
  play(() => {
    (cup, ann, hal) = ann_v_hal()
    replies = race([
      ann.new_call(cup.report_call(0, :favorite)),
      hal.new_call(cup.report_call(0, :underdog)),
    ])
    first = if replies[0].status() == 200 { "Ann" } else { "Hal" }
    expect replies.count(reply => reply.contains("{first} has reported that {first} won.")) == 1
    expect cup.deeds()[4..].map(deed => deed.starts_with(first)) == [true]
  })
}
