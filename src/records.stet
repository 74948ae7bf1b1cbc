// The club's records, over all of its tournaments.
import server/backend { User }
import ../share/players { Player }
import ../share/tally { Tally }
import ./access
import ./showing
import ./state { State }

// Those with the most titles come first, and then those with the most wins.
export query list(user: User, db: State) -> List<Tally> {
  var tallies = Map<Player, Tally>()
  for (id, saved) in access.tournaments(db, user) {
    tally.add_tournament(edit tallies, showing.overview(db, user.id, user.role, id, saved))
  }

  tallies.values().sorted_by(row => (-row.titles, -row.wins, row.losses, row.name[..]))
}
