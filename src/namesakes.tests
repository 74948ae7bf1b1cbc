// People know each other by name alone, so two of them mustn't share one.
import calls { Edit }
import random
import test_tabs { open_tab }
import server/scenarios { checkpoint }
import ./account { joined, mailed_code, signed_in }
import ./club { Cup, race, rename }
import ./entries
import ./main { play }
import ./people
import ./spelling { one_name }

with scenarios

test "an organizer can't put a rival's name to what they did" {
  play(() => {
    cup = Cup()
    (_, _) = (cup.enter("Ann"), cup.enter("Bo"))
    cup.organizer.send(Server.entries.withdraw(cup.id, cup.player("Bo")))
    _ = rename(cup.organizer, "Ann") catch refusal { expect refusal.kind is :invalid }
    expect cup.deeds().last() == "Olga removed Bo from #2"
  })
}

const taken = "Another member has that name. Try adding an initial."

test "a member can respell their own name, and nobody else can have it" {
  play(() => {
    (zoe, mal, admin) = (joined("Zoe"), joined("Mal"), signed_in("admin"))
    rename(zoe, "Zoë Lee")
    for name in one_name {
      expect rename(mal, name) fails e and e.message == taken
      expect admin.send(Server.people.invite(name, "new@example.com", :member)) fails e
        and e.message == taken
      rename(zoe, name)
    }

    expect admin.send(Server.people.list()).size == 3
  })
}

test "of two members who take a name at once, one gets it" {
  play(() => {
    replies = race(
      ["Ann", "Bo"].map(name => joined(name).new_call(Server.account.rename(Edit.of(name, "Cy"))))
    )

    expect replies.map(reply => reply.status()).sorted() == [200, 400]
  })
}

test "a second Ann is told why, and joins with the same code" with test_tabs {
  play(() => {
    (_, tab, since) = (joined("Ann"), open_tab("/account"), checkpoint())
    tab.click("Create an account")
    tab.type("Email", "lee@example.com")
    tab.type("Name", "Ann")
    tab.type("Password", "a-password")
    tab.click("Join")
    expect not tab.is_visible(taken)  // Without a code, a visitor can't look for members.
    tab.type("Code", mailed_code("lee", since))
    tab.click("Join")
    expect tab.is_visible(taken)
    tab.type("Name", "Ann L")
    tab.click("Join")
    expect tab.value("Your name") == "Ann L"
    tab.type("Your name", "ann")
    tab.click("Change name")
    expect tab.is_visible(taken)
  })
}

// ## Members and guests

test "a guest who joins the club can't enter a second time" {
  play(() => {
    cup = Cup()
    cup.add_guests("Ann")
    ann = joined("Ann")
    expect ann.send(Server.entries.enter(cup.id)) fails e
      and e.message.starts_with("Ann has already been entered as a guest.")
    cup.organizer.send(Server.entries.withdraw(cup.id, cup.player("Ann")))
    ann.send(Server.entries.enter(cup.id))
  })
}

test "a player can't claim a guest's win by taking their name" {
  play(() => {
    cup = Cup()
    ann = cup.enter("Ann")
    cup.add_guests("Bo")
    cup.start()
    expect rename(ann, "Bo") fails e and e.message.starts_with("A guest in the same tournament")
  })
}

type Step = enter | add_member | add_guest | rename | remove

fn has_repeats(names: [Text]) -> Bool {
  Set.of(names.map(name => name.lower_ascii())).size < names.size
}

test "in any order, a step is refused just when it would put a name in a tournament twice" {
  seed = each(0..4)
  play(() => {
    (cup, member) = (Cup(), joined("Ann"))
    (olga, id) = (cup.organizer, cup.member_id("Ann"))
    var rng = random.new(u64(seed))
    for _ in 0..60 {
      (step, name) = (Step.all[rng.below(5)], Text(["Ann", "ANN", "Bo", "bo"][rng.below(4)]))
      (seats, own_name) = (cup.overview().entrants, member.send(Server.account.my_name()))
      names = seats.map(seat => seat.name)
      leaver = seats.get(rng.below(2))?.player else :member(id)
      wanted = match step {
        :enter | :add_member if seats.any(seat => seat.player == :member(id)) => copy names
        :enter | :add_member => names + [own_name]
        :add_guest => names + [name]
        :rename => seats.map(seat => if seat.player == :member(id) { name } else { seat.name })
        :remove => seats.filter(seat => seat.player != leaver).map(seat => seat.name)
      }

      reply = match step {
        :enter => member.post_call(Server.entries.enter(cup.id))
        :add_member => olga.post_call(Server.entries.add_members(cup.id, [id]))
        :add_guest => olga.post_call(Server.entries.add_guest(cup.id, name))
        :rename => member.post_call(Server.account.rename(Edit.of(own_name, name)))
        :remove => olga.post_call(Server.entries.withdraw(cup.id, leaver))
      }

      expect (reply.status(), cup.overview().entrants.map(seat => seat.name))
        == if has_repeats(wanted) { (400, names) } else { (200, wanted) }
    }
  })
}
