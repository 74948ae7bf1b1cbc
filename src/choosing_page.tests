// Starting and choosing, through the page.
import test_tabs { css }
import server/scenarios { becomes_true, wait }
import ./club { Cup, started_cup, wait_a_moment }
import ./main { play }

with scenarios

test "the organizer starts, and the turn passes from one player's screen to the next"
    with test_tabs {
  play(() => {
    cup = Cup()
    cup.add_guests("Ann")
    (bo, cy) = (cup.open_as(cup.enter("Bo")), cup.open_as(cup.enter("Cy")))
    cup.add_guests("Di Ed Flo Gus")
    desk = cup.open_as(cup.organizer)
    expect not bo.is_visible("Start the tournament")
    desk.click("Start the tournament")
    desk.click("Start")

    expect becomes_true(15s, () => bo.is_visible("Your turn. Whom will you face?"))
    expect bo.texts(css(".choosing .eyebrow")) == ["Quarterfinals · Choice 1 of 2"]
    expect bo.is_visible("Rank #2 is at stake. Cy chooses next.")
    expect bo.texts(css(".candidate")) == ["#5 Ed", "#6 Flo", "#7 Gus"]
    expect cy.is_visible("Bo is choosing") and cy.is_disabled("Choose Flo")
    bo.click("Choose Flo")
    expect bo.is_visible("If Flo wins, they go from rank #6 to #2.")
    bo.type("A word for the record (optional)", "Easy.")
    bo.click("Lock it in")

    expect becomes_true(15s, () => cy.is_visible("Rank #3 is at stake. Di gets whoever is left."))
    expect cy.texts(css(".candidate")) == ["#5 Ed", "#7 Gus"]
    desk.click("Choose Gus")
    expect desk.is_visible("Have Cy face Gus?")
    desk.click("Lock it in")
    expect cup.pairs() == ["Bo v Flo", "Cy v Gus", "Di v Ed"]
    expect cup.overview().rounds[0].matches[0].remark == "Easy."
  })
}

test "a tab's title says when it's its member's turn" with test_tabs {
  play(() => {
    (cup, members) = started_cup()
    (ann, bo) = (cup.open_as(members["Ann"]), cup.open_as(members["Bo"]))
    expect ann.title() == "Your turn! Spring Cup" and bo.title() == "Spring Cup"
    for label in ["Choose Hal", "Lock it in"] { ann.click(label) }
    wait_a_moment()
    expect ann.title() == "Spring Cup" and bo.title() == "Your turn! Spring Cup"
  })
}

test "an organizer whose choice arrives late doesn't choose for the next player" with test_tabs {
  play(() => {
    cup = Cup()
    ann = cup.enter("Ann")
    cup.add_guests("Bo Cy Di Ed Flo Gus Hal")
    cup.start()
    desk = cup.open_as(cup.organizer)
    desk.click("Choose Ed")
    desk.set_network(:late_request(2s))
    desk.click("Lock it in")
    ann.send(cup.choice_call("Hal"))
    desk.set_network(:ok)
    wait_a_moment()
    expect desk.is_visible("The turn has moved on, so that choice wasn't made.")
    expect cup.pairs() == ["Ann v Hal"]
  })
}

test "a choice is made once, whatever the network does" with test_tabs {
  play(() => {
    cup = Cup()
    cup.add_guests("Ann Bo Cy Di Ed Flo Gus Hal")
    cup.start()
    desk = cup.open_as(cup.organizer)
    desk.click("Choose Ed")
    desk.set_network(each(:lost_request(1), :lost_reply(1), :repeat(5s)))
    desk.click("Lock it in")
    wait(45s)
    expect cup.pairs() == ["Ann v Ed"] and desk.is_visible("Bo is choosing")
  })
}

test "a chooser is told how each candidate got here" with test_tabs {
  play(() => {
    cup = Cup()
    cup.add_guests("Ann Bo Cy Di Ed")
    cup.start()
    cup.record(0, :underdog)
    desk = cup.open_as(cup.organizer)
    expect desk.texts(css(".candidate .player")) == ["#3 Cy", "#4 Ed"]
    expect desk.texts(css(".candidate .note"))
      == ["Entered as #3 · Had a bye", "Entered as #5 · Beat Di"]
  })
}
