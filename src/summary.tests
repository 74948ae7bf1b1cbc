import test_tabs { css }
import server/scenarios { TestClient }
import ./club { Cup, to_do_of }
import ./main { play }

with scenarios

fn to_dos(members: [TestClient]) -> List<Text> {
  members.map(member => member.open_tab("/").texts(css(".to-do b")).join(""))
}

fn tile(member: TestClient) -> List<Text> {
  member.open_tab("/").texts(css(".phase h2, .headline"))
}

test "the first screen says how each tournament stands, and who it's waiting for" with test_tabs {
  set_time_limit(2m)
  play(() => {
    cup = Cup()
    ann = cup.enter("Ann")
    cup.add_guests("Bo Cy")
    di = cup.enter("Di")
    everyone = [copy ann, copy di, copy cup.organizer]
    expect tile(ann) == ["Open for entries", "Entries are open"]

    cup.start()
    expect tile(di) == ["In play", "Semifinals: Ann is choosing"]
    expect to_dos(everyone) == ["Choose your opponent", "", ""]
    cup.choose("Di")
    expect to_dos(everyone) == ["Play Di", "Play Ann", "Record the guests' results"]

    cup.record(1, :favorite)
    di.send(cup.report_call(0, :underdog))
    expect tile(di) == ["In play", "Semifinals: 1 result to come"]
    expect to_dos(everyone) == ["Confirm your result against Di", "", ""]
    ann.send(cup.dispute_call(0))
    expect to_dos(everyone)
      == ["Settle your result with Di", "Settle your result with Ann", "Settle a dispute"]

    cup.record(0, :underdog)
    di.send(cup.report_call(0, :favorite))
    expect to_dos(everyone) == ["", "", "Confirm a guest's result"]
    cup.organizer.send(cup.confirm_call(0))
    expect tile(ann) == ["Finished", "Won by Di, from #4"]
  })
}

test "only the organizer is asked to choose for a guest" with test_tabs {
  play(() => {
    cup = Cup()
    cup.add_guests("Ann Bo Cy")
    di = cup.enter("Di")
    cup.start()
    expect to_dos([di, copy cup.organizer]) == ["", "Choose for Ann"]
  })
}

test "a match that guests have yet to play doesn't hide a dispute" {
  play(() => {
    cup = Cup()
    cup.add_guests("Gus")
    (ann, bo) = (cup.enter("Ann"), cup.enter("Bo"))
    cup.add_guests("Hal")
    cup.start()
    cup.choose("Hal")
    ann.send(cup.report_call(1, :favorite))
    bo.send(cup.dispute_call(1))
    expect to_do_of(cup.organizer) == "Settle a dispute"
  })
}
