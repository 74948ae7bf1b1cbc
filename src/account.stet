// Joining, signing in, and a user's own account.
import calls
import error
import unicode
import server/backend { Password, Session, Tx, User }
import ./access { Actor }
import ./account_mail
import ./spelling
import ./state { database, State }

pub type UserName = state.UserName

// An invitation can be deleted after its owner has left a tournament, and in an earlier release
// while they were still in it.
pub fn name_of(db: State, user_id: Str) -> Text { db.names.get(user_id) else "Former member" }

pub fn count_named(db: State, name: Str) -> Int {
  db.names.count_by(it => it.spelled, spelling.key(name))
}

// A name is all that others see of a member, so one who had another's could pass as them.
pub fn set_name(edit db: State, user_id: Str, name: UserName) {
  db.names.put(user_id, name)
  if count_named(db, name) > 1 {
    fail error.bad_request("Another member has that name. Try adding an initial.")
  }

  for row in db.tournaments.all_with_key(it => it.guests, spelling.key(name)) {
    if row.value().entrants().players.has(:member(user_id)) {
      fail error.bad_request("A guest in the same tournament has that name. Try adding an initial.")
    }
  }
}

// Someone who can't sign in would hold a tournament up.
pub fn check_is_active(tx: Tx, user_id: Str) {
  member = tx.members.get(user_id) else fail calls.not_found("That person isn't a member.")
  if member.disabled {
    fail calls.invalid("That member's account has been disabled.")
  }
}

export query my_name(user: User, db: State) -> Text { name_of(db, user.id) }

export mutation rename(edit db: State, edit tx: Tx, change: calls.Edit<UserName>) -> UserName {
  name = change.over(db.names.get(tx.user_id) else panic("joining saves a name"))
  set_name(edit db, tx.user_id, name)
  name
}

pub data Member { key id: Text, name: Text }

// Everyone whose account isn't disabled, for an organizer to pick from.
export query members(_user: User) -> List<Member> {
  var everyone =
    database.state().names.all().map(row => Member { id: row.key(), name: row.value() })
  everyone.retain(member => database.members().get(member.id)?.disabled == false)
  everyone.sorted_by(member => unicode.name_key(member.name))
}

export query is_staff(user: User) -> Bool { Actor.of(user).is_staff() }
export query is_admin(user: User) -> Bool { Actor.of(user).is_admin() }

export query is_joining_open(db: State) -> Bool by anyone { db.is_joining_open }

fn check_joining_is_open(db: State) {
  if not db.is_joining_open { fail error.forbidden("You need an invitation to join.") }
}

// The page calls this twice: the first call mails a code, and the second brings it. Without that, a
// stranger could take someone's address, and be given their records by staff who go by it. The
// function that's passed last runs in the transaction that adds the user. It can refuse them or
// save rows.
export mutation join(
  edit session: Session,
  name: UserName,
  email: Text,
  password: Password,
  code: Text?,
) by anyone {
  safe to repeat

  check_joining_is_open(database.state())
  account_mail.check_can_send()
  backend.sign_up_with_code(edit session, email, password, code, database, (draft, user) => {
    check_joining_is_open(draft.state)  // It may have closed while the password was being hashed.
    set_name(edit draft.state, user.id, name)
  })
}

export mutation sign_in(edit session: Session, email: Text, password: Password) by anyone {
  safe to repeat

  backend.sign_in(edit session, email, password, database)
}

export mutation change_password(
  edit session: Session,
  user: User,
  old_password: Password,
  new_password: Password,
) {
  backend.change_password(edit session, user, old_password, new_password, database, (_, _) => {})
}
