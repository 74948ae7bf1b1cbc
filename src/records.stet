// The club's records, over all of its tournaments.
import server/backend { User }
import ../share/players { Player }
import ../share/tally { Tally }
import ./access { Actor }
import ./showing
import ./spelling
import ./state { State }

// Those with the most titles come first, and then those with the most wins.
export query list(user: User, db: State) -> List<Tally> {
  var tallies = Map<Player, Tally>()
  for (id, saved) in access.tournaments(db, user) {
    tally.add_tournament(edit tallies, showing.overview(db, Actor.of(user), id, saved))
  }

  by_person(tallies).sorted_by(row => (-row.titles, -row.wins, row.losses, row.name[..]))
}

// Guests whose names are spelled alike are one person, who keeps the first of those spellings.
fn by_person(tallies: Map<Player, Tally>) -> List<Tally> {
  var people = Map<Player, Tally>()
  for player, row in tallies {
    person: Player = if player is :guest(name) { :guest(spelling.key(name)) } else { player }
    people.get_or_insert(person, Tally { player, name: row.name }).add(row)
  }

  people.values()
}
