import calls { Seen }
import server/scenarios { Checkpoint, checkpoint, set_peer, wait }
import ./account { joined, signed_in }
import ./club { Cup, create_cup, mail_from, restart, timed_cup, wait_until }
import ./corrections
import ./main { play }
import ./people

with scenarios

const own_turn = "It's your turn to choose"

test "each player is mailed as their clock starts, unless their shortlist chooses" {
  play(() => {
    cup = Cup()
    members = cup.enter_members()
    expect mail_from(() => cup.set_limit(60)) == []
    wait_until("10:00")
    since = checkpoint()
    expect mail_from(() => cup.start())
      == ["ann: {own_turn}", "bo: Make a shortlist", "cy: Make a shortlist"]
    expect since.outgoing_calls("MAIL")
      .all(it => it.body.contains("https://app.example/tournaments/{cup.id}"))
    expect since.outgoing_calls("MAIL ann@example.com")[0].body
      .contains("1 hour, until 2027-03-01 at 11:00 UTC")

    from_old_screen = cup.choice_call("Flo")
    expect mail_from(() => {
      cup.save_shortlist(members["Bo"], "Hal Ed")
      wait_until("10:59")
    }) == []

    expect cup.chooser() == "Ann"
    expect mail_from(() => wait_until("11:00")) == ["cy: {own_turn}"]
    expect cup.pairs() == ["Ann v Hal", "Bo v Ed"] and cup.deadline() == "12:00"
    wait_until("11:01")
    expect cup.send_refused(members["Ann"], from_old_screen).starts_with("The turn has moved on")
    expect mail_from(() => wait_until("12:00")) == []
    expect cup.pairs() == ["Ann v Hal", "Bo v Ed", "Cy v Gil", "Di v Flo"]
  })
}

test "a new limit mails the chooser again, and a restart or a turn that's given back doesn't" {
  play(() => {
    (cup, _) = timed_cup()
    wait_until("11:50")
    expect mail_from(() => cup.set_limit(30)) == ["bo: {own_turn}"]
    expect mail_from(() => cup.set_limit(30)) == []
    expect mail_from(() => cup.record(0, :favorite)) == []
    expect mail_from(() => cup.organizer.send(cup.clear_call(0))) == []
    expect mail_from(restart) == []
    expect mail_from(() => cup.set_limit(none)) == []
    expect mail_from(() => cup.set_limit(30)) == ["bo: {own_turn}"]
    expect mail_from(() => cup.take_back(0)) == []
    expect mail_from(() => cup.set_limit(60)) == []
  })
}

test "the organizer is mailed for a guest, and mail that can't be sent holds nothing up" {
  play(() => {
    cup = Cup()
    cup.add_guests("Gus")
    for name in ["Bo", "Cy", "Di", "Ed"] { _ = cup.enter(name) }
    cup.set_limit(60)
    expect mail_from(() => cup.start()) == [] and cup.deadline() is none

    wait_until("14:00")
    expect mail_from(() => cup.record(0, :favorite)) == ["olga: It's a guest's turn to choose"]
    expect cup.chooser() == "Gus" and cup.deadline() == "15:00"
    wait_until("14:30")
    won = Seen.of(cup.overview().rounds[0].matches[0].fixture)
    cup.organizer.send(Server.corrections.clear_result(cup.id, won))
    cleared = cup.overview()
    expect mail_from(() => wait_until("16:00")) == [] and cup.overview() == cleared

    set_peer("smtp", each(:down, :stall))
    cup.record(0, :favorite)
    wait_until("17:00:10")
    expect cup.pairs() == ["Gus v Di", "Bo v Cy"]
    set_peer("smtp", :ok)
    expect mail_from(() => wait(1h)) == []
  })
}

test "once mail works again, only what's still true is sent, and not to a disabled member" {
  play(() => {
    cup = Cup()
    _ = cup.enter_members(4)
    cup.add_guests("E F G H I J K L M N O P")
    signed_in("admin").send(Server.people.set_disabled(cup.member_id("Di"), true))
    cup.set_limit(1440)
    set_peer("smtp", :down)
    cup.start()
    cup.organizer.send(Server.corrections.reopen_entries(cup.id))
    cup.start()
    cup.choose("P")
    restart()
    expect mail_from(() => {
      set_peer("smtp", :ok)
      wait(1h)
    }) == ["bo: {own_turn}", "cy: Make a shortlist"]
  })
}

test "whatever the title has in it, the mail is sent, and only to its player" {
  play(() => {
    cup = create_cup(joined("Olga"), "Cup\r\nBcc: mal@example.com\r\n.\r\n\r\u{0}é")
    _ = cup.enter_members(4)
    cup.set_limit(60)
    expect mail_from(() => cup.start()) == ["ann: {own_turn}"]
  })
}

test "a turn that was given back gets a clock and a mail when its round opens afresh" {
  play(() => {
    cup = Cup()
    ann = cup.enter_members(3)["Ann"]
    cup.add_guests("Di Ed")
    cup.set_limit(60)
    cup.start()
    cup.record(0, :favorite)
    clearing =
      Server.corrections.clear_result(cup.id, Seen.of(cup.overview().rounds[0].matches[0].fixture))
    ann.send(cup.choice_call("Di"))
    cup.take_back(0)
    expect cup.chooser() == "Ann" and cup.deadline() is none
    cup.organizer.send(clearing)
    wait_until("14:00")
    expect mail_from(() => cup.record(0, :favorite)) == ["ann: {own_turn}"]
    expect cup.chooser() == "Ann" and cup.deadline() == "15:00"
  })
}

// The text of each mail to them, with its lines joined by "|".
fn letters_to(name: Str, since: Checkpoint) -> List<Text> {
  since.outgoing_calls("MAIL {name}@example.com").map(it => it.body.lines().join("|"))
}

test "each letter has its own words, and ends with the tournament's link" {
  play(() => {
    cup = Cup()
    cup.add_guests("Gus")
    _ = cup.enter("Bo")
    cup.add_guests("Ian")
    _ = cup.enter("Cy")
    cup.add_guests("Ed Flo Gil Jo")
    cup.set_limit(90)
    wait_until("10:00")
    (since, link) = (checkpoint(), "https://app.example/tournaments/{cup.id}")
    terms = "The time allowed is 1 hour 30 minutes, until 2027-03-01 at 11:30 UTC. After that, the lowest-ranked opponent who's available is given."
    expect mail_from(() => cup.start())
      == ["bo: Make a shortlist", "olga: It's a guest's turn to choose"]
    expect letters_to("bo", since) == [
      "A round of “Spring Cup” has opened, and you'll have 1 hour 30 minutes to choose when your turn comes. Make a shortlist now, and it will choose for you.||{link}",
    ]
    expect letters_to("olga", since)
      == ["It's time to choose an opponent for Gus in “Spring Cup”. {terms}||{link}"]

    later = checkpoint()
    expect mail_from(() => cup.choose("Jo")) == ["bo: {own_turn}"]
    expect letters_to("bo", later)
      == ["It's your turn to choose an opponent in “Spring Cup”. {terms}||{link}"]
  })
}

test "a deadline is given as its hour and minute, each with two digits" {
  deadline = time.parse("2027-03-01T09:05:59.999Z") else panic("that's a time")
  expect terms("1 hour", deadline).contains("until 2027-03-01 at 09:05 UTC.")
}
