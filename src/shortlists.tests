import calls { Seen }
import server/scenarios { TestClient }
import server/two_worlds
import ./club { Cup, race, restart, started_cup, timed_cup, wait_a_moment }
import ./corrections
import ./main { play }
import ./people { invited }

with scenarios

const no_turn_to_come = "A shortlist is for a player whose turn to choose is still to come."

test "a shortlist is for a turn that's to come, and has different players from the bottom half" {
  play(() => {
    (cup, members) = started_cup()
    for other in [members["Ann"], members["Di"], members["Ed"], cup.organizer] {
      expect cup.send_refused(other, cup.shortlist_call(other, "Hal")) == no_turn_to_come
    }

    bo = members["Bo"]
    cup.save_shortlist(bo, "Hal")
    expect cup.send_refused(bo, cup.shortlist_call(bo, "Gil Cy"))
      == "List only players from the bottom half."
    expect cup.send_refused(bo, cup.shortlist_call(bo, "Di"))
      == "List only players from the bottom half."
    expect cup.send_refused(bo, cup.shortlist_call(bo, "Hal Ed Hal"))
      == "List each player only once."
    restart()
    expect cup.shortlist_of(bo) == "Hal" and cup.shortlist_of(members["Cy"]) == ""
  })
}

test "a shortlist is reordered and removed, but not from a screen that's out of date" {
  play(() => {
    (cup, members) = started_cup()
    bo = members["Bo"]
    out_of_date = cup.shortlist_call(bo, "Ed")
    cup.save_shortlist(bo, "Hal Gil")
    cup.save_shortlist(bo, "Gil Hal")
    expect bo.send(out_of_date) fails _
    expect cup.shortlist_of(bo) == "Gil Hal"
    cup.save_shortlist(bo, "")
    for_another_round = Server.shortlists.save(cup.id, 1, Edit.of([], [cup.player("Ed")]))
    expect cup.send_refused(bo, for_another_round).starts_with("The round has changed")
    expect cup.shortlist_of(bo) == ""
  })
}

test "a bye has no shortlist, and reopening the entries removes the others'" {
  play(() => {
    (cup, members) = started_cup(7)
    (ann, cy) = (members["Ann"], members["Cy"])
    expect cup.send_refused(ann, cup.shortlist_call(ann, "Gil")) == no_turn_to_come
    cup.save_shortlist(cy, "Gil")
    cup.organizer.send(Server.corrections.reopen_entries(cup.id))
    cup.start()
    expect cup.shortlist_of(cy) == ""
    members["Bo"].send(cup.choice_call("Ed"))
    wait_a_moment()
    expect cup.chooser() == "Cy"
  })
}

fn choose_by_shortlists(cup: Cup, members: Map<Text, TestClient>) {
  cup.save_shortlist(members["Bo"], "Hal Gil")
  cup.save_shortlist(members["Cy"], "Gil Hal Ed")
  members["Ann"].send(cup.choice_call("Hal"))
  wait_a_moment()
  expect cup.pairs() == ["Ann v Hal", "Bo v Gil", "Cy v Ed", "Di v Flo"]
}

test "each shortlist chooses its first available name, as the player's own choice" {
  play(() => {
    cup = Cup()
    members = cup.enter_members()
    since = scenarios.checkpoint()
    cup.start()
    choose_by_shortlists(cup, members)
    expect since.outgoing_calls("MAIL") == []
    expect cup.deeds()[9..] == [
      "Olga started the tournament with 8 entrants",
      "Ann chose Hal",
      "Bo chose Gil from a shortlist",
      "Cy chose Ed from a shortlist",
    ]
    expect cup.overview().rounds[0].matches
      .all(it => it.remark == "" and it.chosen_by_proxy is none)
    cup.record(1, :underdog)
    expect cup.tally_of("Bo").regrets == 1 and cup.tally_of("Gil").times_chosen == 1
  })
}

test "a shortlist still chooses for a member who has been disabled" {
  play(() => {
    (cup, (ada, _)) = (Cup(), invited("Ada", :admin))
    cup.add_guests("Gus")
    bo = cup.enter("Bo")
    cup.add_guests("Ian")
    _ = cup.enter("Cy")
    cup.add_guests("Ed Flo Gil Jo")
    cup.set_limit(90)
    cup.start()
    cup.save_shortlist(bo, "Jo Gil")
    ada.send(Server.people.set_disabled(cup.member_id("Bo"), true))
    cup.choose("Jo")
    wait_a_moment()
    expect cup.deeds().last() == "Bo chose Gil from a shortlist"
  })
}

test "if every name is taken, the turn waits" {
  play(() => {
    (cup, members) = started_cup()
    cup.save_shortlist(members["Bo"], "Hal")
    members["Ann"].send(cup.choice_call("Hal"))
    scenarios.wait(24h)
    expect cup.chooser() == "Bo"
  })
}

test "a turn that's given back ignores its shortlist, and the turns after it don't" {
  play(() => {
    (cup, members) = timed_cup()
    choose_by_shortlists(cup, members)
    for index in [2, 1] {
      cup.take_back(index)
      wait_a_moment()
    }

    cup.set_limit(30)
    scenarios.wait(24h)
    restart()
    wait_a_moment()
    expect cup.chooser() == "Bo" and cup.deadline() is none
    members["Bo"].send(cup.choice_call("Ed"))
    wait_a_moment()
    expect cup.pairs() == ["Ann v Hal", "Bo v Ed", "Cy v Gil", "Di v Flo"]
  })
}

test "clearing a result removes the next round's shortlists, and leaves those of its own" {
  play(() => {
    cup = Cup()
    bo = cup.enter_members(2)["Bo"]
    cup.add_guests("C D E F G H I J K L M N O P")
    cup.start()
    cup.save_shortlist(bo, "P")
    cup.choose("I")
    wait_a_moment()
    cup.choose("J K L M N")
    for index in 0..8 { cup.record(index, :favorite) }
    expect cup.shortlist_of(bo) == ""
    cup.save_shortlist(bo, "H")

    clearing =
      Server.corrections.clear_result(cup.id, Seen.of(cup.overview().rounds[0].matches[0].fixture))
    cup.organizer.send(clearing)
    cup.record(0, :favorite)
    expect cup.shortlist_of(bo) == ""

    cup.organizer.send(clearing)
    for index in 1..8 { cup.organizer.send(cup.clear_call(index)) }
    for index in reverse 0..7 { cup.take_back(index) }
    expect cup.shortlist_of(bo) == "P"
    cup.organizer.send(cup.delete_call())
    expect scenarios.stored_rows("shortlists") == []
  })
}

test "a shortlist that's saved just as its turn begins either chooses or is refused" {
  play(() => {
    cup = Cup()
    members = cup.enter_members(2)
    cup.add_guests("Cy Di Ed Flo Gil Hal")
    cup.start()
    attempts = [
      members["Ann"].new_call(cup.choice_call("Hal")),
      members["Bo"].new_call(cup.shortlist_call(members["Bo"], "Hal Ed")),
    ]
    statuses = race(attempts).map(reply => reply.status())
    wait_a_moment()
    expect (statuses == [200, 200] and cup.pairs() == ["Ann v Hal", "Bo v Ed"])
      or (statuses == [200, 403] and cup.pairs() == ["Ann v Hal"])
  })
}

test "wherever the server fails, each shortlist chooses once if the choice before it was saved" {
  set_time_limit(2m)
  play(() => {
    cup = Cup()
    members = cup.enter_members(3)
    cup.add_guests("Di Ed Flo Gil Hal")
    cup.start()
    for name in ["Bo", "Cy"] { cup.save_shortlist(members[name], "Hal Gil Ed") }
    (choice, earlier) = (cup.choice_call("Hal"), cup.deeds().size)
    was_answered = simulate(() => {
      members["Ann"].send(choice) catch _ { return false }
      wait_a_moment()
      true
    })

    scenarios.wait(2m)
    deeds = cup.deeds()
    expect deeds[earlier..]
        == ["Ann chose Hal", "Bo chose Gil from a shortlist", "Cy chose Ed from a shortlist"]
      or (not was_answered and deeds.size == earlier)
  })
}

test "nobody else can tell that a shortlist exists" {
  set_time_limit(5m)
  two_worlds.run(play, worlds => {
    (cup, (ada, _)) = (Cup(), invited("Ada", :admin))
    members = cup.enter_members(3)
    cup.add_guests("Di Ed Flo Gil Hal")
    cup.set_limit(60)
    cup.start()
    saving = cup.shortlist_call(members["Cy"], "Hal")
    _ = worlds.secretly(
      owner: members["Cy"],
      outsiders: [cup.organizer, ada, members["Ann"], members["Bo"]],
      () => members["Cy"].post_call(saving),
    )

    // Cy's turn comes, with his one name taken, and Olga then goes back to the start.
    cup.save_shortlist(members["Bo"], "Gil")
    members["Ann"].send(cup.choice_call("Hal"))
    wait_a_moment()
    expect cup.chooser() == "Cy"
    for index in [1, 0] { cup.take_back(index) }
  })
}
