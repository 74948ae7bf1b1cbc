// What the server saves, and the rules that it follows. Rows are held in memory, and each change is
// synced to a log on disk before the reply is sent.
import time
import server/members
import server/saved_state
import server/store
import ../share/players { Player }
import ./roles { Role }
import ./rules/allowance
import ./rules/choices
import ./rules/membership
import ./rules/organizing
import ./rules/outcomes
import ./rules/progress
import ./rules/timeline
import ./rules/turn_clock
import ./spelling
import ./tournament { Tournament }

// A form shows the message that follows each `where`.
pub type UserName = Text
  where not it.is_blank() and it.char_count() <= 100, "Enter a name of up to 100 characters."

// This isn't a unique index, since an earlier release let members share a name.
pub data NameIndexes { spelled: store.Index<Text> }

pub NameIndexes is store.Indexes<Text, UserName> {
  fn add_keys(edit self, _id: Text, name: UserName) { @spelled.add(spelling.key(name)) }
}

pub data TournamentIndexes { guests: store.Index<Text>, deadlines: store.Due }

pub TournamentIndexes is store.Indexes<Text, Tournament> {
  fn add_keys(edit self, _id: Text, tournament: Tournament) {
    for key in tournament.guest_keys() { @guests.add(key) }
    @deadlines.add(tournament.deadline())
  }
}

// `actor_name` is the name that they had then. An earlier release's events have none.
pub data Event {
  at: Moment,
  actor_id: Text,
  actor_name: Text? = none,
  deed: Text,
  is_automatic: Bool = false,
}

// The deed that each timeline begins with.
pub const creation = "created the tournament"

// These keep one account, which may be a stranger's, from filling the server. The largest
// tournament takes its organizer about 500 changes.
pub const most_daily_changes = 5000
pub const most_daily_tournaments = 50

// A member's id, and a day in UTC.
pub type MemberDay = (Text, time.Date)

pub fn member_day(member_id: Str, at: Moment) -> MemberDay { (member_id, time.date(at)) }

pub data EventIndexes { changes: store.Index<MemberDay>, creations: store.Index<MemberDay> }

pub EventIndexes is store.Indexes<(Text, Text), Event> {
  fn add_keys(edit self, _key: (Text, Text), event: Event) {
    if event.is_automatic { return }
    @changes.add(member_day(event.actor_id, event.at))
    if event.deed == creation { @creations.add(member_day(event.actor_id, event.at)) }
  }
}

// A tournament's id, a round's index and a member's id.
pub type ShortlistKey = (Text, Int, Text)

// A tournament's id, and the `Player.key` of its chooser.
pub type TurnKey = (Text, Text)

pub data TurnIndexes { begun: store.Due }

pub TurnIndexes is store.Indexes<TurnKey, Moment> {
  fn add_keys(edit self, _key: TurnKey, at: Moment) { @begun.add(at) }
}

// Every member may see what's `pub` here. Email addresses are kept with the accounts, and not here.
pub type State {
  // By user id. Show these to others, and not email addresses.
  pub names: store.Table<Text, UserName, store.InMemory, NameIndexes> = store.Table(),
  // By id.
  pub tournaments: store.Table<Text, Tournament, store.InMemory, TournamentIndexes> = store.Table(),
  // By tournament, oldest first.
  pub events: store.Table<(Text, Text), Event, store.InMemory, EventIndexes> = store.Table(),
  // Whether people can create their own accounts. If not, staff have to invite each of them.
  pub is_joining_open: Bool = true,
  // The turns that turns.stet has yet to act on, and when each began.
  pub new_turns: store.Table<TurnKey, Moment, store.InMemory, TurnIndexes> = store.Table(),
  // This is private, so that other code can't even count them.
  shortlists: store.Table<ShortlistKey, List<Player>> = store.Table(),
}

pub State is store.Tables

// main.stet lists the functions that may call this.
pub fn State.shortlist(self, key: ShortlistKey) -> List<Player> { @shortlists.get(key) else [] }

pub fn State.set_shortlist(edit self, key: ShortlistKey, players: [Player]) {
  if players.is_empty() { @shortlists.remove(key) } else { @shortlists.put(key, players) }
}

pub fn State.remove_shortlists(edit self, range: store.Range<ShortlistKey>) {
  claim @shortlists.count_in(range) == 0

  _ = @shortlists.remove_range(range)
}

pub const database = saved_state.Database<State>.new()

// Users sign in with an email address that they've shown is theirs. Their session is in a cookie.
pub const store_options: saved_state.Options = saved_state.Options {
  members: members.Options {
    token_transport: :cookie,
    names: :confirmed_emails,
    // So that an admin who leaves can be removed by another.
    top_role: Role.admin.rank(),
  },
}

pub State is saved_state.Stored {
  keeps_members = true
  keeps_jobs = true
  staff_role = Role.staff.rank()  // The lowest rank for an export that takes `Staff`.

  // This runs after every change, whichever mutation, job or sign-up made it. If a rule is broken,
  // nothing is saved. Each subject has a file in rules/, and none of those uses access.stet, so a
  // slip there can't hide here too.
  fn rules(before: State, after: State, edit tx: saved_state.Tx) {
    // A new table won't compile until it's listed here. Give it a rule, too.
    State { names: _, tournaments: _, events: _, is_joining_open: _, new_turns: _, shortlists: _ } =
      after

    membership.keep(before, after, edit tx)  // Joining, names and invitations.
    organizing.keep(before, after, edit tx)  // Editing, ranking and handing over.

    // These three are here since they read the shortlists. Keep at least one, as it's only a
    // function with a `proved require` of its own that passes those in rules/ on to each mutation.
    var kept = tx.keeps_rule(
      "only its owner edits a shortlist",
      edits_only_own_shortlist(before, after, tx.user_id),
    )
    proved require kept

    kept =
      tx.keeps_rule("a shortlist goes with its round", shortlists_go_with_rounds(before, after))
    proved require kept

    kept = tx.keeps_rule(
      "an automatic choice is the one that's due",
      chooses_as_instructed(before, after, tx.now),
    )
    proved require kept

    choices.keep(before, after, edit tx)     // Who chooses, and in whose name.
    outcomes.keep(before, after, edit tx)    // Reporting, confirming and erasing results.
    progress.keep(before, after, edit tx)    // One step at a time, and no stalling.
    turn_clock.keep(before, after, edit tx)  // Deadlines.
    timeline.keep(before, after, edit tx)    // A true and full record.
    allowance.keep(before, after, edit tx)   // What a member may add in a day.
  }
}

// ## The rules that read shortlists

// Once its round has gone, a shortlist can only be removed, and anyone may do that.
fn edits_only_own_shortlist(before: State, after: State, user_id: Str) -> Bool {
  after.shortlists.all_changes(before.shortlists, (key, _, now) => {
    if 0 <= key.1 < round_count(after.tournaments.get(key.0)) {
      key.2 == user_id
    } else {
      now is none
    }
  })
}

fn chooses_as_instructed(before: State, after: State, at: Moment) -> Bool {
  after.tournaments.all_changes(before.tournaments, (id, was, now) => {
    (some(previous), some(current)) = (was, now) else return true
    choices.automatic_choices_are_due(
      previous,
      current,
      at,
      before.choosers_shortlist(id, previous),
    )
  })
}

fn State.choosers_shortlist(self, id: Str, tournament: Tournament) -> List<Player> {
  turn = tournament.turn() else return []
  :member(member_id) = turn.chooser else return []
  @shortlists.get((id, turn.round, member_id)) else []
}

fn shortlists_go_with_rounds(before: State, after: State) -> Bool {
  after.tournaments.all_changes(before.tournaments, (id, was, now) => {
    after.has_dropped_shortlists(id, kept: round_count(now), had: round_count(was))
  })
}

fn round_count(tournament: Tournament?) -> Int { tournament?.rounds().size else 0 }

// Whether no shortlist is left in a round that has gone, when a tournament `had` so many rounds.
fn State.has_dropped_shortlists(self, id: Str, kept: Int, had: Int) -> Bool {
  if kept >= had { return true }
  if kept == 0 { return @shortlists.count_under(id) == 0 }
  every round in kept..had { @shortlists.count_under((id, round)) == 0 }
}

// `corrections.clear_result` undoes at most one round, and removes just that one's shortlists. Its
// proof uses this lemma to show that that's enough for the rule above.
pub proof fn one_round_is_dropped(db: State, id: Str, kept: Int, had: Int) {
  require kept > 0 and had <= kept + 1 and db.has_no_shortlists(id, kept)
  claim db.has_dropped_shortlists(id, kept, had)
}

pub spec fn State.has_no_shortlists(self, id: Str, round: Int) -> Bool {
  @shortlists.count_in(:under((id, round))) == 0
}
