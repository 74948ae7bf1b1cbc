import server/scenarios
import ../share/results { Place }
import ./account { joined, signed_in }
import ./club { Cup, race, semifinals, to_do_of }
import ./entries
import ./main { play }

with scenarios

test "the next round opens only when the last result is confirmed" {
  play(() => {
    (cup, ann, di) = semifinals()
    cup.record(1, :favorite)
    di.send(cup.report_call(0, :underdog))
    expect di.send(cup.confirm_call(0)) fails e
      and e.message.starts_with("You reported this result")
    expect cup.overview().rounds.size == 1 and cup.overview().turn is none
    ann.send(cup.confirm_call(0))
    expect cup.pairs() == ["Di v Bo"]
  })
}

test "only its players and the organizer have a say in a match" {
  play(() => {
    (cup, ann, _) = semifinals()
    expect ann.send(cup.report_call(1, :favorite)) fails e and e.kind is :forbidden
    ann.send(cup.report_call(0, :favorite))
    for stranger in [joined("Mal"), signed_in("admin")] {
      for call in [cup.report_call(0, :underdog), cup.confirm_call(0), cup.dispute_call(0)] {
        expect stranger.send(call) fails e and e.message.starts_with("Only this match's players")
      }
    }

    cup.organizer.send(cup.confirm_call(0))
    expect ann.send(cup.report_call(0, :underdog)) fails e
      and e.message.contains("already been confirmed")
    expect cup.organizer.send(cup.dispute_call(0)) fails e
      and e.message.contains("already been confirmed")
  })
}

test "there has to be a match, and a report, to confirm" {
  play(() => {
    (cup, ann, _) = semifinals()
    expect ann.send(cup.confirm_call(0)) fails e and e.message == "No result has been reported."
    for place in [Place { round: 0, index: -1 }, Place { round: 9, index: 0 }] {
      made_up = Seen.of(Fixture { ..cup.fixture(0), place })
      expect ann.send(Server.reporting.confirm(cup.id, made_up)) fails e and e.kind is :not_found
    }
  })
}

test "the organizer settles a disputed result, and its reporter can't" {
  play(() => {
    (cup, ann, di) = semifinals()
    ann.send(cup.report_call(0, :favorite))
    di.send(cup.dispute_call(0))
    expect cup.fixture(0).status is :disputed
    expect ann.send(cup.confirm_call(0)) fails e and e.kind is :forbidden
    cup.record(0, :underdog)
    expect cup.fixture(0).winner()?.name == "Di"
  })
}

test "a dispute outlasts new reports, until the latest is confirmed" {
  play(() => {
    cup = Cup()
    (olga, ann, bo) = (cup.organizer, cup.enter("Ann"), cup.enter("Bo"))
    cup.start()
    ann.send(cup.report_call(0, :favorite))
    bo.send(cup.dispute_call(0))
    ann.send(cup.report_call(0, :favorite))
    expect cup.fixture(0).status is :disputed and to_do_of(olga) == "Settle a dispute"
    bo.send(cup.report_call(0, :underdog, score: "3-2"))
    expect cup.fixture(0).status is :disputed and to_do_of(olga) == "Settle a dispute"
    expect cup.send_refused(bo, cup.confirm_call(0)).starts_with("You reported this result")
    ann.send(cup.confirm_call(0))
    expect cup.overview().champion?.name == "Bo" and cup.fixture(0).score == "3-2"
    expect to_do_of(olga) is none
    expect cup.deeds()[4..] == [
      "Ann reported that Ann beat Bo",
      "Bo disputed that Ann beat Bo",
      "Ann reported that Ann beat Bo",
      "Bo reported that Bo beat Ann (3-2)",
      "Ann confirmed that Bo beat Ann (3-2)",
    ]
  })
}

test "a report that's switched as it's being confirmed is never the one that counts" {
  play(() => {
    (cup, ann, di) = semifinals()
    di.send(cup.report_call(0, :favorite))
    replies = race([ann.new_call(cup.confirm_call(0)), di.new_call(cup.report_call(0, :underdog))])
    expect replies.count(reply => reply.status() == 200) == 1
    expect cup.fixture(0).winner()?.name != "Di"
  })
}

test "an organizer who plays needs a member's confirmation, but not a guest's" {
  play(() => {
    cup = Cup()
    _ = cup.enter("Ann")
    cup.organizer.send(Server.entries.enter(cup.id))
    cup.add_guests("Cy")
    cup.start()
    cup.record(0, :favorite)
    expect cup.pairs() == ["Ann v Olga"]
    cup.record(0, :underdog)
    expect cup.fixture(0).status is :reported
    expect cup.organizer.send(cup.confirm_call(0)) fails e and e.kind is :forbidden
  })
}

test "a member who plays a guest needs the organizer's confirmation" {
  play(() => {
    cup = Cup()
    ann = cup.enter("Ann")
    cup.add_guests("Bo")
    cup.start()
    ann.send(cup.report_call(0, :favorite))
    expect cup.fixture(0).status is :reported
    expect ann.send(cup.confirm_call(0)) fails e
      and e.message.starts_with("You reported this result")
    cup.organizer.send(cup.confirm_call(0))
    expect cup.overview().champion?.name == "Ann"
  })
}

test "a confirmation opens one round, even if the server crashes or its disk fails" {
  play(() => {
    (cup, ann, di) = semifinals()
    cup.record(1, :underdog)
    di.send(cup.report_call(0, :underdog))
    (same_call, confirming) = (ann.with_header("idempotency-key", "k1"), cup.confirm_call(0))
    _ = simulate(() => same_call.post_call(confirming))
    same_call.send(confirming)
    expect cup.overview().rounds.size == 2 and cup.pairs() == ["Di v Cy"]
  })
}
