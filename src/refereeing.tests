// An admin referees the matches that the organizer plays in.
import calls { Seen }
import server/scenarios
import ./account { joined, signed_in }
import ./club { Cup, not_yours_to_clear, olga_v_ann, race, to_do_of }
import ./corrections
import ./main { play }
import ./people { invited }
import ./tournaments

with scenarios

const only_the_organizer = "Only the organizer can do that."
const not_your_match = "Only this match's players or the organizer can do that."
const your_own_report = "You reported this result, so it's for your opponent to answer."

test "an admin clears the organizer's defeat, without taking the tournament over" {
  play(() => {
    ((cup, ann), (ada, _)) = (olga_v_ann(), invited("Ada", :admin))
    ann.send(cup.report_call(0, :underdog))
    cup.organizer.send(cup.confirm_call(0))
    ada.send(cup.clear_call(0))
    expect cup.fixture(0).status is :unplayed and cup.titles_of("Ann") == 0
    expect cup.deeds().last() == "Ada cleared the result of Olga v Ann"
    expect cup.overview().organizer == "Olga"
    cup.organizer.send(cup.delete_call())
  })
}

test "an admin settles the organizer's match, and has no say in choices or other matches" {
  play(() => {
    (cup, _, _) = (Cup(), joined("Bo"), joined("Ann"))
    (olga, (ada, _), (sam, _)) = (cup.organizer, invited("Ada", :admin), invited("Sam", :staff))
    cup.add_members("Olga Bo Ann")
    cup.add_guests("Gus")
    cup.start()
    expect cup.send_refused(ada, cup.choice_call("Ann")) == "It isn't your turn to choose."
    cup.choose("Ann")
    expect cup.pairs() == ["Olga v Ann", "Bo v Gus"]
    taking_back = cup.take_back_call(0)
    expect cup.send_refused(ada, taking_back) == only_the_organizer
    expect cup.send_refused(ada, cup.report_call(1, :favorite)) == not_your_match
    cup.record(1, :favorite)
    expect cup.send_refused(ada, cup.clear_call(1)) == only_the_organizer

    olga.send(cup.report_call(0, :favorite))
    expect cup.send_refused(olga, cup.confirm_call(0)) == your_own_report
    expect cup.send_refused(sam, cup.confirm_call(0)) == not_your_match
    ada.send(cup.confirm_call(0))
    expect cup.pairs() == ["Olga v Bo"]
    expect (cup.fixture(0).favorite.rank, cup.fixture(0).underdog.rank) == (1, 2)

    semifinal = Seen.of(cup.overview().rounds[0].matches[0].fixture)
    clearing = Server.corrections.clear_result(cup.id, semifinal)
    olga.send(cup.report_call(0, :favorite))
    expect cup.send_refused(ada, clearing).starts_with("A later round has begun.")
    ada.send(cup.clear_call(0))
    olga.send(clearing)
    expect cup.pairs() == ["Olga v Ann", "Bo v Gus"] and cup.fixture(0).status is :unplayed
  })
}

test "an admin who plays the organizer is just a player, and another admin referees" {
  play(() => {
    (cup, (ada, _), second) = (Cup(), invited("Ada", :admin), signed_in("admin"))
    cup.add_members("Olga Ada")
    cup.start()
    ada.send(cup.report_call(0, :underdog))
    expect cup.fixture(0).status is :reported
    expect cup.send_refused(ada, cup.confirm_call(0)) == your_own_report
    expect cup.send_refused(ada, cup.clear_call(0)) == only_the_organizer
    cup.organizer.send(cup.dispute_call(0))
    expect cup.send_refused(cup.organizer, cup.clear_call(0)) == not_yours_to_clear
    expect to_do_of(ada) == "Settle your result with Olga"
    expect to_do_of(second) == "Settle a dispute"
    second.send(cup.report_call(0, :favorite))
    expect cup.overview().champion?.name == "Olga"
    expect cup.deeds().last() == "Admin confirmed that Olga beat Ada"
  })
}

test "the organizer can't clear a defeat by a guest that an admin recorded" {
  play(() => {
    cup = Cup()
    cup.add_members("Olga")
    cup.add_guests("Gus")
    cup.start()
    signed_in("admin").send(cup.report_call(0, :underdog))
    expect cup.send_refused(cup.organizer, cup.clear_call(0)) == not_yours_to_clear
  })
}

test "if the organizer deletes as an admin records her defeat, just one of them succeeds" {
  play(() => {
    (cup, ann) = olga_v_ann()
    replies = race([
      signed_in("admin").new_call(cup.report_call(0, :underdog)),
      cup.organizer.new_call(cup.delete_call()),
    ])
    expect replies.count(reply => reply.status() == 200) == 1
    expect ann.send(Server.tournaments.list()).is_empty() == (replies[1].status() == 200)
  })
}
