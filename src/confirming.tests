// Confirming a round's reported results in one go.
import calls { Edit, Seen }
import server/scenarios { TestClient }
import ../share/overview { Fixture, ReportedResult, Status }
import ../share/results { Place }
import ./account { joined }
import ./club {
  Cup, mail_from, not_yours_to_clear, olga_v_ann, quarterfinals, race, semifinals, timed_cup,
  wait_until,
}
import ./corrections
import ./main { play }
import ./people { invited }
import ./reporting
import ./tournaments

with scenarios

// Each result that the member is offered, as in "Ann 3-1, says Hal".
fn list_of(cup: Cup, member: TestClient) -> List<Text> {
  member.send(Server.tournaments.overview(cup.id)).to_confirm.map(it => {
    winner = it.fixture.seat(it.fixture.reported_winner else panic("it has been reported"))
    "{winner.name} {it.fixture.score}, says {it.reporter}"
  })
}

test "the organizer's list has the undisputed reports in match order, and nobody else has one" {
  play(() => {
    (cup, members) = quarterfinals()
    expect list_of(cup, cup.organizer) == []
    members["Di"].send(cup.report_call(3, :underdog, "3-0"))
    members["Ann"].send(cup.report_call(0, :favorite, "3-1"))
    cup.record(1, :favorite)
    members["Cy"].send(cup.report_call(2, :favorite))
    members["Flo"].send(cup.dispute_call(2))
    members["Flo"].send(cup.report_call(2, :underdog))
    expect list_of(cup, cup.organizer) == ["Ann 3-1, says Ann", "Ed 3-0, says Di"]
    for other in [members["Ann"], members["Hal"], joined("Mal"), invited("Ada", :admin).0] {
      expect list_of(cup, other) == []
    }
  })
}

test "the organizer's own match is listed only if their opponent reported it" {
  play(() => {
    ((cup, ann), (ada, _)) = (olga_v_ann(), invited("Ada", :admin))
    cup.record(0, :favorite, "3-0")
    expect list_of(cup, cup.organizer) == [] and list_of(cup, ada) == []
    ada.send(cup.clear_call(0))
    ann.send(cup.report_call(0, :underdog, "3-2"))
    expect list_of(cup, cup.organizer) == ["Ann 3-2, says Ann"] and list_of(cup, ada) == []
  })
}

test "a new organizer's own report against a guest is listed" {
  play(() => {
    cup = Cup()
    ann = cup.enter("Ann")
    cup.add_guests("Gus")
    cup.start()
    ann.send(cup.report_call(0, :favorite, "3-0"))
    cup.organizer.send(cup.handover_call("Ann"))
    expect list_of(cup, ann) == ["Ann 3-0, says Ann"] and list_of(cup, cup.organizer) == []
  })
}

test "a list that completes the round opens the next, and each result can be cleared by itself" {
  play(() => {
    (cup, members) = timed_cup()
    cup.choose("Hal Gil Flo")
    members["Hal"].send(cup.report_call(0, :underdog, "3-0"))
    members["Bo"].send(cup.report_call(1, :favorite, "3-1"))
    members["Flo"].send(cup.report_call(2, :underdog, "3-2"))
    members["Di"].send(cup.report_call(3, :favorite))
    wait_until("14:00")
    expect mail_from(() => { expect cup.organizer.send(cup.confirm_listed_call()) == 4 })
      == ["hal: It's your turn to choose"]
    [first, semifinals] = cup.overview().rounds else panic("there should be two rounds")
    expect first.matches.map(it => "{it.reporter else ""} {it.fixture.score}")
      == ["Hal 3-0", "Bo 3-1", "Flo 3-2", "Di "]
    expect semifinals.seats.map(it => "{it.rank} {it.name}") == ["1 Hal", "2 Bo", "3 Flo", "4 Di"]
    expect cup.chooser() == "Hal" and cup.deadline() == "15:00"
    expect ["Ann", "Cy", "Gil", "Ed"].map(name => cup.tally_of(name).regrets) == [1, 1, 0, 0]

    cup.organizer.send(Server.corrections.clear_result(cup.id, Seen.of(first.matches[2].fixture)))
    expect cup.overview().rounds.size == 1
    expect cup.statuses() == [:confirmed, :confirmed, :unplayed, :confirmed]
  })
}

test "confirming the list while players are choosing leaves the turn and its clock alone" {
  play(() => {
    (cup, members) = timed_cup()
    members["Ann"].send(cup.choice_call("Hal"))
    wait_until("10:20")
    members["Ann"].send(cup.report_call(0, :favorite))
    wait_until("10:30")
    expect mail_from(() => { expect cup.organizer.send(cup.confirm_listed_call()) == 1 }) == []
    expect cup.statuses() == [:confirmed]
    expect cup.chooser() == "Bo" and cup.deadline() == "11:00"
  })
}

test "nobody but the organizer confirms a list, not even an admin or its players" {
  play(() => {
    (cup, members) = quarterfinals()
    members["Ann"].send(cup.report_call(0, :favorite))
    for other in [members["Ann"], members["Hal"], members["Bo"], invited("Ada", :admin).0] {
      expect cup.send_refused(other, cup.confirm_listed_call())
        == "Nothing was confirmed, since someone else is the organizer now."
    }
  })
}

test "a listed match is left however it has changed, even if it has changed back" {
  play(() => {
    (cup, members) = quarterfinals()
    (olga, di, ed) = (cup.organizer, members["Di"], members["Ed"])
    members["Ann"].send(cup.report_call(0, :favorite))
    di.send(cup.report_call(3, :favorite, "3-0"))
    press = cup.confirm_listed_call()
    change = each("score", "winner", "reporter", "dispute", "clear", "back", "draw", "name")
    match change {
      "score" => di.send(cup.report_call(3, :favorite, "3-1"))
      "winner" => di.send(cup.report_call(3, :underdog, "3-0"))
      "dispute" => ed.send(cup.dispute_call(3))
      "name" => _ = ed.send(Server.account.rename(Edit.of("Ed", "Eddie")))
      else => olga.send(cup.clear_call(3))
    }

    if change == "reporter" { ed.send(cup.report_call(3, :favorite, "3-0")) }
    if change == "back" { di.send(cup.report_call(3, :favorite, "3-0")) }
    if change == "draw" { cup.take_back(2) }
    (others, earlier) = (copy cup.overview().rounds[0].matches[1..], cup.deeds().size)
    expect olga.send(press) == 1
    expect cup.fixture(0).status is :confirmed and cup.overview().rounds[0].matches[1..] == others
    expect cup.deeds()[earlier..] == ["Olga confirmed that Ann beat Hal"]
  })
}

test "a made-up list confirms nothing that the real one doesn't have" {
  play(() => {
    (cup, members) = quarterfinals()
    members["Ann"].send(cup.report_call(0, :favorite))
    members["Bo"].send(cup.report_call(1, :favorite))
    [anns, bos] = cup.overview().to_confirm else panic("both should be listed")
    members["Gil"].send(cup.dispute_call(1))
    fixtures = [
      cup.fixture(1),
      cup.fixture(2),
      Fixture { ..cup.fixture(2), status: :reported, reported_winner: :favorite },
      Fixture { ..anns.fixture, reported_winner: :underdog },
      Fixture { ..anns.fixture, place: Place { round: 9, index: -1 } },
    ]
    made_up =
      [anns, bos].flat_map(real => fixtures.map(fixture => ReportedResult { ..real, fixture }))
    before = cup.overview()
    expect cup.organizer.send(Server.reporting.confirm_listed(cup.id, Seen.of(made_up))) == 0
    expect cup.overview() == before
    twice = made_up + [anns, anns]
    expect cup.organizer.send(Server.reporting.confirm_listed(cup.id, Seen.of(twice))) == 1
    expect cup.statuses() == [:confirmed, :disputed, :unplayed, :unplayed]
  })
}

test "the list doesn't let an organizer confirm their own report, or clear their own defeat" {
  play(() => {
    (cup, ann) = olga_v_ann()
    cup.record(0, :favorite)
    revision = cup.overview().revision - 1
    own = ReportedResult { fixture: cup.fixture(0), reporter: "Olga", revision }
    expect cup.organizer.send(Server.reporting.confirm_listed(cup.id, Seen.of([own]))) == 0
    invited("Ada", :admin).0.send(cup.clear_call(0))
    ann.send(cup.report_call(0, :underdog))
    expect cup.organizer.send(cup.confirm_listed_call()) == 1
      and cup.overview().champion?.name == "Ann"
    expect cup.send_refused(cup.organizer, cup.clear_call(0)) == not_yours_to_clear
  })
}

test "a result that's disputed as the list is confirmed ends up as one or the other" {
  play(() => {
    (cup, ann, di) = semifinals()
    ann.send(cup.report_call(0, :favorite))
    press = cup.confirm_listed_call()
    attempts = [
      cup.organizer.new_call(press),
      cup.organizer.new_call(press),
      di.new_call(cup.dispute_call(0)),
    ]
    earlier = cup.deeds().size
    statuses = race(attempts).map(reply => reply.status())
    expect statuses[..2] == [200, 200]
    expect (cup.fixture(0).status, cup.deeds()[earlier..].join(", "))
      == if statuses[2] == 200 {
        (Status.disputed, "Di disputed that Ann beat Di")
      } else {
        (Status.confirmed, "Olga confirmed that Ann beat Di")
      }
  })
}

test "wherever the server fails, a list is confirmed whole or not at all" {
  set_time_limit(2m)
  play(() => {
    cup = Cup()
    members = cup.enter_members(2)
    cup.add_guests("Cy Di")
    cup.start()
    cup.choose("Di")
    for index, member in members.values() { member.send(cup.report_call(index, :favorite)) }
    (press, before) = (cup.confirm_listed_call(), cup.overview())
    was_answered = simulate(() => {
      _ = cup.organizer.send(press) catch _ { return false }
      true
    })

    after = cup.overview()
    expect (cup.pairs() == ["Ann v Bo"] and after.revision == before.revision + 2)
      or (not was_answered and after == before)
  })
}
