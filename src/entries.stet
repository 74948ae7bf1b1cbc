// Entering a tournament, and ranking its entrants.
import calls
import unicode
import server/backend { Tx }
import ../share/direction { isolated }
import ../share/players { Player }
import ./access
import ./account { UserName }
import ./showing
import ./spelling
import ./state { State }
import ./timeline
import ./tournament { Tournament }

export mutation enter(edit db: State, edit tx: Tx, id: Text) {
  player = Player.member(tx.user_id)
  tournament = access.for_entry_of(db, tx, id, player)
  var ranking = tournament.open_ranking()
  if ranking.players.has(player) { return }
  check_are_not_guests(db, tournament, [player])
  ranking.add(player)
  db.tournaments.put(id, Tournament { ..tournament, stage: :entering(ranking) })
  timeline.add(edit db, edit tx, id, "entered the tournament")
}

// This passes over any who have entered themselves meanwhile.
export mutation add_members(edit db: State, edit tx: Tx, id: Text, member_ids: List<Text>) {
  tournament = access.for_organizer(db, tx, id)
  var ranking = tournament.open_ranking()
  for member_id in member_ids {
    account.check_is_active(tx, member_id)
    if not ranking.players.has(:member(member_id)) { ranking.add(:member(member_id)) }
  }

  newcomers = ranking.players[tournament.entrants().size()..]
  if newcomers.is_empty() { return }
  check_are_not_guests(db, tournament, newcomers)
  db.tournaments.put(id, Tournament { ..tournament, stage: :entering(ranking) })
  names = newcomers.map(player => showing.mention(db, player)).join(", ")
  timeline.add(edit db, edit tx, id, "entered {names}")
}

// Someone who was entered as a guest may have joined the club since.
fn check_are_not_guests(db: State, tournament: Tournament, members: [Player]) {
  guests = tournament.guest_keys()
  for name in members.map(member => showing.name_of(db, member)) {
    if guests.has(spelling.key(name)) {
      fail calls.invalid(
        "{isolated(name)} has already been entered as a guest. The organizer has to remove the guest first."
      )
    }
  }
}

export mutation add_guest(edit db: State, edit tx: Tx, id: Text, name: UserName) {
  tournament = access.for_organizer(db, tx, id)
  var ranking = tournament.open_ranking()
  key = spelling.key(name)
  if ranking.players.any(player => spelling.key(showing.name_of(db, player)) == key) {
    fail calls.invalid("Someone with that name has already entered.", field: "name")
  }

  ranking.add(:guest(unicode.trim(name)))
  db.tournaments.put(id, Tournament { ..tournament, stage: :entering(ranking) })
  timeline.add(edit db, edit tx, id, "entered {isolated(unicode.trim(name))} as a guest")
}

export mutation withdraw(edit db: State, edit tx: Tx, id: Text, player: Player) {
  tournament = access.for_entry_of(db, tx, id, player)
  var ranking = tournament.open_ranking()
  rank = ranking.rank_of(player) else return
  ranking.remove(player)
  db.tournaments.put(id, Tournament { ..tournament, stage: :entering(ranking) })
  deed = if player == :member(tx.user_id) {
    "withdrew"
  } else {
    "removed {showing.mention(db, player)}"
  }

  timeline.add(edit db, edit tx, id, "{deed} from #{rank}")
}

// Ranks `player` just above `next`, or last if that's none.
export mutation move(edit db: State, edit tx: Tx, id: Text, player: Player, next: Player?) {
  tournament = access.for_organizer(db, tx, id)
  var ranking = tournament.open_ranking()
  ranking.move(player, next)
  from = tournament.entrants().rank_of(player) else panic("only an entrant can be moved")
  to = ranking.rank_of(player) else panic("a move loses nobody")
  if to == from { return }
  db.tournaments.put(id, Tournament { ..tournament, stage: :entering(ranking) })
  name = showing.mention(db, player)
  timeline.add(edit db, edit tx, id, "moved {name} from #{from} to #{to}")
}
