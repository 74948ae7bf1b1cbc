// The time limit and the deadline, through the page.
import test_tabs { BrowserTab, css }
import server/scenarios
import ./club { Cup, timed_cup, wait_a_moment, wait_until }
import ./main { play }

with scenarios

fn deadlines(tab: BrowserTab) -> List<Text> { tab.texts(css(".deadline")) }

fn open_limit(desk: BrowserTab) {
  desk.click("Manage")
  desk.click("Set the time limit")
}

test "the organizer sets, changes and removes the limit, and everyone sees it" with test_tabs {
  play(() => {
    cup = Cup()
    cup.add_guests("Gus Bo Cy")
    (di, desk) = (cup.open_as(cup.enter("Di")), cup.open_as(cup.organizer))
    cup.start()
    open_limit(desk)
    for refused in ["0", "10081"] {
      desk.type("Minutes", refused)
      desk.click("Save")
      expect desk.is_visible("Enter from 1 to 10,080 whole minutes, which is 7 days.")
    }

    desk.type("Minutes", "90")
    desk.click("Save")
    wait_a_moment()
    expect di.is_visible("Time limit: 1 hour 30 minutes a turn")
    expect deadlines(di) == ["Deadline: Mar 1, 2027, 10:30 AM"]
    expect deadlines(cup.organizer.open_tab("/")) == deadlines(di)

    for (button, minutes) in [("12 hours", some(720)), ("No limit", none)] {
      open_limit(desk)
      desk.click(css("button", text: button))
      desk.click("Save")
      expect cup.overview().time_limit == minutes
    }

    wait_a_moment()
    expect deadlines(di) == [] and not di.screen().contains("Time limit")
  })
}

test "the chooser's first screen has the deadline, and the page says when time ran out"
    with test_tabs {
  play(() => {
    (cup, members) = timed_cup()
    wait_until("11:01")
    expect deadlines(members["Bo"].open_tab("/")) == ["Deadline: Mar 1, 2027, 12:00 PM"]
    expect deadlines(members["Ann"].open_tab("/")) == []

    cup.record(0, :underdog)
    tab = cup.open_as(members["Di"])
    expect tab.texts(css(".box .caption")) == ["time ran out"]
      and tab.count(css(".box.regret")) == 0
    tab.click("Matches")
    expect tab.texts(css(".origin, .match .badge"))
      == ["Time ran out, so Ann was given Hal", "Upset"]
    tab.click("Timeline")
    expect tab.is_visible("Olga gave Hal to Ann by standing instruction, since time ran out.")

    cup.organizer.send(cup.clear_call(0))
    cup.take_back(0)
    wait_a_moment()
    expect tab.is_visible("This turn was given back, so it has no deadline.")
      and deadlines(tab) == []
  })
}
