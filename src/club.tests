// A club and its tournament, for scenes to play in.
import test_tabs { BrowserTab }
import server/scenarios { TestClient }
import ../share/overview { Details, Overview }
import ../share/players { Player }
import ./account { joined }
import ./entries
import ./tournaments

pub data Cup { id: Text, organizer: TestClient }

// Olga creates a tournament, and doesn't enter it.
pub fn Cup.new() -> Cup {
  organizer = joined("Olga")
  id = organizer.send(Server.tournaments.create(Details { title: "Spring Cup", description: "" }))
  Cup { id, organizer }
}

// Has someone join the club and enter themselves.
pub fn Cup.enter(self, name: Str) -> TestClient {
  member = joined(name)
  member.send(Server.entries.enter(@id, [@member_id(name)]))
  member
}

// The names are separated by spaces.
pub fn Cup.add_guests(self, names: Str) {
  for name in names.split(' ') { @organizer.send(Server.entries.add_guest(@id, name)) }
}

pub fn Cup.overview(self) -> Overview { @organizer.send(Server.tournaments.overview(@id)) }

pub fn Cup.member_id(self, name: Str) -> Text {
  members = @organizer.send(Server.account.members())
  members.first_where(member => member.name == name)?.id else panic("they haven't joined")
}

pub fn Cup.player(self, name: Str) -> Player {
  @overview().entrants.first_where(seat => seat.name == name)?.player
    else panic("they haven't entered")
}

pub fn Cup.open_as(self, member: TestClient) -> BrowserTab { member.open_tab("/tournaments/{@id}") }
