// Entering a tournament, and ranking its entrants.
import calls
import unicode
import server/backend { Tx }
import ../share/players { Player }
import ./access
import ./account { UserName }
import ./showing
import ./state { State }

// Enters members at the bottom of the ranking, and passes over any who are already in it.
export mutation enter(edit db: State, edit tx: Tx, id: Text, member_ids: List<Text>) {
  for member_id in member_ids {
    player = Player.member(member_id)
    var tournament = access.for_entry_of(db, tx, id, player)
    if not db.names.has(member_id) { fail calls.not_found("That person isn't a member.") }
    if tournament.entrants.players.has(player) { continue }
    tournament.entrants.add(player)
    db.tournaments.put(id, tournament)
  }
}

export mutation add_guest(edit db: State, edit tx: Tx, id: Text, name: UserName) {
  var tournament = access.for_organizer(db, tx, id)
  key = unicode.name_key(name)
  if tournament.entrants.players.any(
    player => unicode.name_key(showing.name_of(db, player)) == key
  ) {
    fail calls.invalid("Someone with that name has already entered.", field: "name")
  }

  tournament.entrants.add(:guest(unicode.trim(name)))
  db.tournaments.put(id, tournament)
}

export mutation withdraw(edit db: State, edit tx: Tx, id: Text, player: Player) {
  var tournament = access.for_entry_of(db, tx, id, player)
  tournament.entrants.remove(player)
  db.tournaments.put(id, tournament)
}

// Ranks `player` just above `next`, or last if that's none.
export mutation move(edit db: State, edit tx: Tx, id: Text, player: Player, next: Player?) {
  var tournament = access.for_organizer(db, tx, id)
  tournament.entrants.move(player, next)
  db.tournaments.put(id, tournament)
}
