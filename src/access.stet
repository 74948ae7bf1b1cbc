// Who may see and do what. Queries and mutations get their rows from these functions, and don't
// test the user themselves.
import calls
import server/backend { Tx, User }
import ../share/players { Player }
import ./state { State }
import ./tournament { Tournament }

// Every member may see every tournament. Each comes with its id, and the newest is first.
pub fn tournaments(db: State, _user: User) -> List<(Text, Tournament)> {
  db.tournaments.all().reversed().map(row => (row.key(), row.value()))
}

pub fn for_reader(db: State, _user: User, id: Str) -> Tournament { find(db, id) }

fn find(db: State, id: Str) -> Tournament {
  db.tournaments.get(id)
    else fail calls.not_found("There's no such tournament. It may have been deleted.")
}

pub fn is_organizer(user_id: Str, tournament: Tournament) -> Bool {
  tournament.organizer_id == user_id
}

pub fn for_organizer(db: State, tx: Tx, id: Str) -> Tournament {
  tournament = find(db, id)
  if not is_organizer(tx.user_id, tournament) {
    fail calls.forbidden("Only the organizer can do that.")
  }

  tournament
}

// A member may enter or withdraw themselves.
pub fn for_entry_of(db: State, tx: Tx, id: Str, player: Player) -> Tournament {
  if player == :member(tx.user_id) { find(db, id) } else { for_organizer(db, tx, id) }
}

pub fn may_choose_for(user_id: Str, tournament: Tournament, chooser: Player) -> Bool {
  chooser == :member(user_id) or is_organizer(user_id, tournament)
}

// A remark is shown as the chooser's own words, and a member can speak for themselves.
pub fn may_quote(user_id: Str, chooser: Player) -> Bool {
  chooser == :member(user_id) or chooser is :guest(_)
}

pub fn for_chooser(db: State, tx: Tx, id: Str, chooser: Player, remark: Str) -> Tournament {
  tournament = find(db, id)
  if not may_choose_for(tx.user_id, tournament, chooser) {
    fail calls.forbidden("It isn't your turn to choose.")
  }

  if not remark.is_empty() and not may_quote(tx.user_id, chooser) {
    fail calls.forbidden("You can choose for them, but only they can add a remark.")
  }

  tournament
}
