import calls { ExportCall }
import server/scenarios { wait }
import ../share/overview { Details }
import ./account { joined }
import ./main { play }
import ./tournaments

fn creating() -> ExportCall<Text> {
  Server.tournaments.create(Details { title: "Cup", description: "" })
}

test "one member can't bury the club in tournaments" with scenarios {
  play(() => {
    (mal, ann) = (joined("Mal"), joined("Ann"))
    for _ in 0..50 { _ = mal.send(creating()) }
    expect mal.send(creating()) fails e and e.message.starts_with("You can create 50 tournaments")
    _ = ann.send(creating())
    wait(24h)
    _ = mal.send(creating())
  })
}
