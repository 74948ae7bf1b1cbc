// Entering a tournament, and ranking its entrants.
import calls
import unicode
import server/backend { Tx }
import ../share/players { Player }
import ./access
import ./account { UserName }
import ./showing
import ./state { State }
import ./tournament { Tournament }

export mutation enter(edit db: State, edit tx: Tx, id: Text) {
  player = Player.member(tx.user_id)
  tournament = access.for_entry_of(db, tx, id, player)
  var ranking = tournament.open_ranking()
  if ranking.players.has(player) { return }
  ranking.add(player)
  db.tournaments.put(id, Tournament { ..tournament, stage: :entering(ranking) })
}

// This passes over any who have entered themselves meanwhile.
export mutation add_members(edit db: State, edit tx: Tx, id: Text, member_ids: List<Text>) {
  tournament = access.for_organizer(db, tx, id)
  var ranking = tournament.open_ranking()
  for member_id in member_ids {
    account.check_is_active(tx, member_id)
    if not ranking.players.has(:member(member_id)) { ranking.add(:member(member_id)) }
  }

  db.tournaments.put(id, Tournament { ..tournament, stage: :entering(ranking) })
}

export mutation add_guest(edit db: State, edit tx: Tx, id: Text, name: UserName) {
  tournament = access.for_organizer(db, tx, id)
  var ranking = tournament.open_ranking()
  key = unicode.name_key(name)
  if ranking.players.any(player => unicode.name_key(showing.name_of(db, player)) == key) {
    fail calls.invalid("Someone with that name has already entered.", field: "name")
  }

  ranking.add(:guest(unicode.trim(name)))
  db.tournaments.put(id, Tournament { ..tournament, stage: :entering(ranking) })
}

export mutation withdraw(edit db: State, edit tx: Tx, id: Text, player: Player) {
  tournament = access.for_entry_of(db, tx, id, player)
  var ranking = tournament.open_ranking()
  ranking.remove(player)
  db.tournaments.put(id, Tournament { ..tournament, stage: :entering(ranking) })
}

// Ranks `player` just above `next`, or last if that's none.
export mutation move(edit db: State, edit tx: Tx, id: Text, player: Player, next: Player?) {
  tournament = access.for_organizer(db, tx, id)
  var ranking = tournament.open_ranking()
  ranking.move(player, next)
  db.tournaments.put(id, Tournament { ..tournament, stage: :entering(ranking) })
}
