import random
import test_tabs { BrowserTab, css }
import server/scenarios
import ../share/results { Side }
import ./club { Cup, create_cup, started_cup, wait_a_moment }
import ./main { play }
import ./spelling { one_name }
import ./entries

with scenarios

fn rows(tab: BrowserTab) -> List<Text> {
  (cells, width) = (tab.texts(css("tbody td")), tab.count(css("thead th")))
  List.filled_by(cells.size / width, row => cells[row * width..(row + 1) * width].join("|"))
}

// Ed upsets Di, who had no choice, and then Ann, who chose him. Bo and Cy have yet to play.
fn eds_run() -> Cup {
  cup = Cup()
  cup.add_guests("Ann Bo Cy Di Ed")
  cup.start()
  cup.record(0, :underdog)
  cup.choose("Ed")
  cup.record(0, :underdog)
  cup
}

fn another(cup: Cup, guests: Str) -> Cup {
  next = create_cup(cup.organizer, "Plate")
  next.add_guests(guests)
  next
}

test "the standings have the survivors by rank, and then the rest" with test_tabs {
  play(() => {
    cup = eds_run()
    tab = cup.open_as(cup.organizer)
    tab.click("Standings")
    expect rows(tab) == [
      "Ed|1|5|2|2|Through",
      "Bo|2|2|0|0|Still in",
      "Cy|3|3|0|0|Still in",
      "Ann||1|0|0|Chose Ed and lost in the semifinals",
      "Di||4|0|0|Lost to Ed in the quarterfinals",
    ]
  })
}

test "the records add up every tournament that has started" with test_tabs {
  play(() => {
    cup = eds_run()
    cup.record(1, :favorite)
    cup.record(0, :underdog)
    plate = another(cup, "Bo Ed")
    plate.start()
    plate.record(0, :favorite)
    _ = another(cup, "Flo")

    tab = cup.organizer.open_tab("/records")
    expect rows(tab)
      == ["Bo|2|3|0|0|1|0", "Ed|0|2|2|1|2|0", "Ann|0|0|1|0|0|1", "Cy|0|0|1|0|0|0", "Di|0|0|1|0|0|0"]
    expect tab.texts(css("dd")) == ["Bo", "2 titles", "Ed", "2 upsets", "Ann", "1 regret"]
  })
}

test "two players who share an honor are named, and three are counted" with test_tabs {
  play(() => {
    (cup, members) = started_cup()
    members["Ann"].send(cup.choice_call("Hal"))
    cup.choose("Gil Flo")
    for index in [0, 1] { cup.record(index, :underdog) }
    tab = cup.organizer.open_tab("/records")
    expect tab.texts(css("dt")) == ["Most titles", "Giant killer", "Should have known better"]
    expect tab.texts(css("dd"))
      == ["Nobody yet", "Gil and Hal", "1 upset", "Ann and Bo", "1 regret"]
    cup.record(2, :underdog)
    wait_a_moment()
    expect tab.texts(css("dd")) == ["Nobody yet", "3 players", "1 upset", "3 players", "1 regret"]
  })
}

test "a new club has no records" with test_tabs {
  play(() => {
    tab = Cup().organizer.open_tab("/records")
    expect tab.is_visible("Records begin with the first tournament.")
    expect tab.texts(css("dd")) == ["Nobody yet", "Nobody yet", "Nobody yet"]
  })
}

test "a guest keeps their record when their name is typed in lower case" {
  play(() => {
    cup = Cup()
    for guests in ["ann Bo", "Ann Bo"] {
      plate = another(cup, guests)
      plate.start()
      plate.record(0, :favorite)
    }

    expect cup.organizer.send(Server.records.list()).map(row => "{row.name} {row.titles}")
      == ["Ann 2", "Bo 0"]
  })
}

// Plays a tournament at random for each way of typing one guest's name, and deletes them after.
fn records_with(cup: Cup, spellings: [Str], seed: Int) -> List<Tally> {
  var rng = random.new(u64(seed)), plates = List<Cup>()
  for index, name in spellings {
    plate = another(cup, "Ann Bo Cy")
    plate.organizer.send(Server.entries.add_guest(plate.id, name))
    guest = plate.overview().entrants[3].player
    if index % 2 == 0 {
      plate.organizer.send(Server.entries.move(plate.id, guest, :guest("Ann")))
    }

    plate.start()
    plate.organizer.send(plate.choice_call(plate.overview().entrants[3].name))
    for place in [0, 1, 0] { plate.record(place, Side.all[rng.below(2)]) }
    plates.push(plate)
  }

  records = cup.organizer.send(Server.records.list())
  for plate in plates { cup.organizer.send(plate.delete_call()) }
  records
}

test "no figure in the records depends on how a guest's name was typed" {
  seed = each(0..3)
  play(() => {
    (cup, plain) = (Cup(), one_name[0])
    expect records_with(cup, one_name.reversed(), seed)
      == records_with(cup, one_name.map(_ => plain), seed)
  })
}
