import calls { Seen }
import test_tabs { css }
import server/scenarios
import ./corrections
import ./main { play }
import ./reporting { semifinals }
import ./tournaments

with scenarios

test "the timeline has every step, including those that were undone" with test_tabs {
  play(() => {
    (cup, ann, di) = semifinals()
    olga = cup.organizer
    ann.send(cup.report(0, :favorite, score: "3–1"))
    di.send(cup.dispute(0))
    di.send(cup.confirm(0))
    olga.send(Server.corrections.clear_result(cup.id, Seen.of(cup.fixture(0))))
    olga.send(Server.corrections.take_back_choice(cup.id, Seen.of(cup.fixture(0))))
    ann.send(cup.choice_of("Cy"))
    cup.record(0, :underdog)
    olga.send(Server.tournaments.hand_over(cup.id, cup.member_id("Di")))

    tab = cup.open_as(ann)
    tab.click("Timeline")
    expect tab.texts(css(".deed")).reversed() == [
      "Olga started the tournament with 4 entrants.",
      "Olga chose Di for Ann.",
      "Ann reported that Ann beat Di (3–1).",
      "Di disputed that Ann beat Di (3–1).",
      "Di confirmed that Ann beat Di (3–1).",
      "Olga cleared the result of Ann v Di.",
      "Olga took back Ann's choice of Di.",
      "Ann chose Cy.",
      "Olga confirmed that Cy beat Ann.",
      "Olga made Di the organizer.",
    ]
  })
}

test "the older entries start where the newest end" with test_tabs {
  play(() => {
    (cup, ann, _) = semifinals()
    for number in 1..=49 { ann.send(cup.report(0, :favorite, score: "{number}")) }
    tab = ann.open_tab("/tournaments/{cup.id}?show=timeline")
    expect tab.texts(css(".deed"))[49] == "Olga chose Di for Ann."
    tab.click("Older")
    expect tab.texts(css(".deed")) == ["Olga started the tournament with 4 entrants."]
  })
}
