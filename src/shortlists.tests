import server/scenarios { TestClient, anonymous }
import server/two_worlds
import ./club { Cup, restart, wait_a_moment }
import ./corrections
import ./main { play }
import ./people { invited }

with scenarios

pub fn started_cup(count: Int = 8) -> (Cup, Map<Text, TestClient>) {
  cup = Cup()
  members = cup.enter_members(count)
  cup.start()
  (cup, members)
}

const no_turn_to_come = "A shortlist is for a player whose turn to choose is still to come."

test "a shortlist is for a turn that's to come, and has different players from the bottom half" {
  play(() => {
    (cup, members) = started_cup()
    for other in [members["Ann"], members["Di"], members["Ed"], cup.organizer] {
      expect cup.refusal(other, cup.shortlisting(other, "Hal")) == no_turn_to_come
    }

    bo = members["Bo"]
    cup.shortlist(bo, "Hal")
    expect cup.refusal(bo, cup.shortlisting(bo, "Gil Cy"))
      == "List only players from the bottom half."
    expect cup.refusal(bo, cup.shortlisting(bo, "Di")) == "List only players from the bottom half."
    expect cup.refusal(bo, cup.shortlisting(bo, "Hal Ed Hal")) == "List each player only once."
    restart()
    expect cup.shortlist_of(bo) == "Hal" and cup.shortlist_of(members["Cy"]) == ""
  })
}

test "a shortlist is reordered and removed, but not from a screen that's out of date" {
  play(() => {
    (cup, members) = started_cup()
    bo = members["Bo"]
    out_of_date = cup.shortlisting(bo, "Ed")
    cup.shortlist(bo, "Hal Gil")
    cup.shortlist(bo, "Gil Hal")
    expect bo.send(out_of_date) fails _
    expect cup.shortlist_of(bo) == "Gil Hal"
    cup.shortlist(bo, "")
    for_another_round = Server.shortlists.save(cup.id, 1, Edit.of([], [cup.player("Ed")]))
    expect cup.refusal(bo, for_another_round).starts_with("The round has changed")
    expect cup.shortlist_of(bo) == ""
  })
}

test "a bye has no shortlist, and reopening the entries removes the others'" {
  play(() => {
    (cup, members) = started_cup(7)
    (ann, cy) = (members["Ann"], members["Cy"])
    expect cup.refusal(ann, cup.shortlisting(ann, "Gil")) == no_turn_to_come
    cup.shortlist(cy, "Gil")
    cup.organizer.send(Server.corrections.reopen_entries(cup.id))
    cup.start()
    expect cup.shortlist_of(cy) == ""
    members["Bo"].send(cup.choice_of("Ed"))
    wait_a_moment()
    expect cup.chooser() == "Cy"
  })
}

test "nobody else can tell that a shortlist exists" {
  set_time_limit(5m)
  two_worlds.run(play, worlds => {
    (cup, (ada, _)) = (Cup(), invited("Ada", :admin))
    members = cup.enter_members(3)
    cup.add_guests("Di Ed Flo Gil Hal")
    cup.set_limit(60)
    cup.start()
    saving = cup.shortlisting(members["Cy"], "Hal")
    _ = worlds.secretly(
      owner: members["Cy"],
      outsiders: [cup.organizer, ada, members["Ann"], members["Bo"]],
      () => members["Cy"].post_call(saving),
    )

    cup.shortlist(members["Bo"], "Hal")
    members["Ann"].send(cup.choice_of("Hal"))
    wait_a_moment()
  })
}
