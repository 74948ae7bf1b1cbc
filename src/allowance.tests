import tasks
import server/scenarios { wait }
import ./account { joined }
import ./club { Cup, create_call }
import ./main { play }
import ./tournaments

test "one member can't bury the club in tournaments" with scenarios {
  play(() => {
    (mal, ann) = (joined("Mal"), joined("Ann"))
    for _ in 0..50 { _ = mal.send(create_call()) }
    expect mal.send(create_call()) fails e
      and e.message.starts_with("You can create 50 tournaments")
    _ = ann.send(create_call())
    wait(24h)
    _ = mal.send(create_call())
  })
}

test "a tournament counts against its creator until it's deleted" with scenarios {
  play(() => {
    (cup, ann) = (Cup(), joined("Ann"))
    for _ in 0..49 { _ = cup.organizer.send(create_call()) }
    cup.organizer.send(Server.tournaments.hand_over(cup.id, cup.member_id("Ann")))
    expect cup.organizer.send(create_call()) fails e and e.kind is :invalid
    ann.send(cup.delete_call())
    replies = tasks.map_index(3, _ => cup.organizer.post_call(create_call()))
    expect replies.map(reply => reply.status()).sorted() == [200, 400, 400]
  })
}
