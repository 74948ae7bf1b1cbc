// People know each other by name alone, so two of them mustn't share one.
import calls { Edit }
import server/scenarios { TestClient }
import ./account { joined }
import ./club { Cup }
import ./entries
import ./main { play }

with scenarios

fn rename(member: TestClient, name: Str) {
  _ = member.send(Server.account.rename(Edit.of(member.send(Server.account.my_name()), name)))
}

test "an organizer can't put a rival's name to what they did" {
  play(() => {
    cup = Cup()
    (_, _) = (cup.enter("Ann"), cup.enter("Bo"))
    cup.organizer.send(Server.entries.withdraw(cup.id, cup.player("Bo")))
    _ = rename(cup.organizer, "Ann") catch refusal { expect refusal.kind is :invalid }
    expect cup.deeds().last() == "Olga removed Bo from #2"
  })
}
