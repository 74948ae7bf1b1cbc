// Confirming a round's reported results in one go.
import server/scenarios { TestClient }
import ./account { joined }
import ./club { Cup }
import ./main { play }
import ./own_defeats { olga_v_ann }
import ./people { invited }
import ./tournaments

with scenarios

// The matches are Ann v Hal, Bo v Gil, Cy v Flo and Di v Ed.
pub fn quarterfinals() -> (Cup, Map<Text, TestClient>) {
  cup = Cup()
  members = cup.enter_members()
  cup.start()
  cup.choose("Hal Gil Flo")
  (cup, members)
}

// Each result that the member is offered, as in "Ann 3-1, says Hal".
fn list_of(cup: Cup, member: TestClient) -> List<Text> {
  member.send(Server.tournaments.overview(cup.id)).to_confirm.map(it => {
    winner = it.fixture.seat(it.fixture.reported_winner else panic("it has been reported"))
    "{winner.name} {it.fixture.score}, says {it.reporter}"
  })
}

test "the organizer's list has the undisputed reports in match order, and nobody else has one" {
  play(() => {
    (cup, members) = quarterfinals()
    expect list_of(cup, cup.organizer) == []
    members["Di"].send(cup.report(3, :underdog, "3-0"))
    members["Ann"].send(cup.report(0, :favorite, "3-1"))
    cup.record(1, :favorite)
    members["Cy"].send(cup.report(2, :favorite))
    members["Flo"].send(cup.dispute(2))
    members["Flo"].send(cup.report(2, :underdog))
    expect list_of(cup, cup.organizer) == ["Ann 3-1, says Ann", "Ed 3-0, says Di"]
    for other in [members["Ann"], members["Hal"], joined("Mal"), invited("Ada", :admin).0] {
      expect list_of(cup, other) == []
    }
  })
}

test "the organizer's own match is listed only if their opponent reported it" {
  play(() => {
    ((cup, ann), (ada, _)) = (olga_v_ann(), invited("Ada", :admin))
    cup.record(0, :favorite, "3-0")
    expect list_of(cup, cup.organizer) == [] and list_of(cup, ada) == []
    ann.send(cup.report(0, :underdog, "3-2"))
    expect list_of(cup, cup.organizer) == ["Ann 3-2, says Ann"] and list_of(cup, ada) == []
  })
}

test "a new organizer's own report against a guest is listed" {
  play(() => {
    cup = Cup()
    ann = cup.enter("Ann")
    cup.add_guests("Gus")
    cup.start()
    ann.send(cup.report(0, :favorite, "3-0"))
    cup.organizer.send(cup.handover_to("Ann"))
    expect list_of(cup, ann) == ["Ann 3-0, says Ann"] and list_of(cup, cup.organizer) == []
  })
}
