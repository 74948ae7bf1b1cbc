// What the server saves, and the rules that it follows. Rows are held in memory, and each change is
// synced to a log on disk before the reply is sent.
import time
import server/members
import server/saved_state
import server/store
import ../share/players { Player }
import ./roles { Role }
import ./rules
import ./spelling
import ./tournament { Tournament }

// A form shows the message that follows each `where`.
pub type UserName = Text
  where not it.is_blank() and it.char_count() <= 100, "Enter a name of up to 100 characters."

// This isn't a unique index, since an earlier release let members share a name.
pub data NameIndexes { spelled: store.Index<Text> }

pub NameIndexes is store.Indexes<Text, UserName> {
  fn add_keys(edit self, _id: Text, name: UserName) { @spelled.add(spelling.key(name)) }
}

pub data TournamentIndexes { guests: store.Index<Text>, deadlines: store.Due }

pub TournamentIndexes is store.Indexes<Text, Tournament> {
  fn add_keys(edit self, _id: Text, tournament: Tournament) {
    for key in tournament.guest_keys() { @guests.add(key) }
    @deadlines.add(tournament.deadline())
  }
}

// `actor_name` is the name that they had then. An earlier release's events have none.
pub data Event {
  at: Moment,
  actor_id: Text,
  actor_name: Text? = none,
  deed: Text,
  is_automatic: Bool = false,
}

// The deed that each timeline begins with.
pub const creation = "created the tournament"

// These keep one account, which may be a stranger's, from filling the server. The largest
// tournament takes its organizer about 500 changes.
pub const most_daily_changes = 5000
pub const most_daily_tournaments = 50

// A member's id, and a day in UTC.
pub type MemberDay = (Text, time.Date)

pub fn member_day(member_id: Str, at: Moment) -> MemberDay { (member_id, time.date(at)) }

pub data EventIndexes { changes: store.Index<MemberDay>, creations: store.Index<MemberDay> }

pub EventIndexes is store.Indexes<(Text, Text), Event> {
  fn add_keys(edit self, _key: (Text, Text), event: Event) {
    if event.is_automatic { return }
    @changes.add(member_day(event.actor_id, event.at))
    if event.deed == creation { @creations.add(member_day(event.actor_id, event.at)) }
  }
}

// A tournament's id, a round's index and a member's id.
pub type ShortlistKey = (Text, Int, Text)

// A tournament's id, and the `Player.key` of its chooser.
pub type TurnKey = (Text, Text)

pub data TurnIndexes { begun: store.Due }

pub TurnIndexes is store.Indexes<TurnKey, Moment> {
  fn add_keys(edit self, _key: TurnKey, at: Moment) { @begun.add(at) }
}

// Every member may see what's `pub` here. Email addresses are kept with the accounts, and not here.
pub type State {
  // By user id. Show these to others, and not email addresses.
  pub names: store.Table<Text, UserName, store.InMemory, NameIndexes> = store.Table(),
  // By id.
  pub tournaments: store.Table<Text, Tournament, store.InMemory, TournamentIndexes> = store.Table(),
  // By tournament, oldest first.
  pub events: store.Table<(Text, Text), Event, store.InMemory, EventIndexes> = store.Table(),
  // Whether people can create their own accounts. If not, staff have to invite each of them.
  pub is_joining_open: Bool = true,
  // The turns that turns.stet has yet to act on, and when each began.
  pub new_turns: store.Table<TurnKey, Moment, store.InMemory, TurnIndexes> = store.Table(),
  // This is private, so that other code can't even count them.
  shortlists: store.Table<ShortlistKey, List<Player>> = store.Table(),
}

pub State is store.Tables

// main.stet lists the functions that may call this.
pub fn State.shortlist(self, key: ShortlistKey) -> List<Player> { @shortlists.get(key) else [] }

pub fn State.set_shortlist(edit self, key: ShortlistKey, players: [Player]) {
  if players.is_empty() { @shortlists.remove(key) } else { @shortlists.put(key, players) }
}

pub fn State.remove_shortlists(edit self, range: store.Range<ShortlistKey>) {
  claim @shortlists.count_in(range) == 0

  _ = @shortlists.remove_range(range)
}

pub spec fn State.has_no_shortlists(self, id: Str, round: Int) -> Bool {
  @shortlists.count_in(:under((id, round))) == 0
}

pub const database = saved_state.Database<State>.new()

// Users sign in with an email address that they've shown is theirs. Their session is in a cookie.
pub const store_options: saved_state.Options = saved_state.Options {
  members: members.Options {
    token_transport: :cookie,
    names: :confirmed_emails,
    // So that an admin who leaves can be removed by another.
    top_role: Role.admin.rank(),
  },
}

pub State is saved_state.Stored {
  keeps_members = true
  keeps_jobs = true
  staff_role = Role.staff.rank()  // The lowest rank for an export that takes `Staff`.

  // This runs after every change, whichever mutation, job or sign-up made it. If a rule is broken,
  // nothing is saved.
  fn rules(before: State, after: State, edit tx: saved_state.Tx) {
    State { names, tournaments, events, is_joining_open, new_turns: _, shortlists } = after
    is_admin = tx.role >= Role.admin.rank()

    only_own_name = names.all_changes(before.names, (member_id, _, _) => member_id == tx.user_id)
    kept_names = tx.keeps_rule(
      "only staff can set someone else's name",
      only_own_name or tx.role >= Role.staff.rank(),
    )
    proved require kept_names

    are_distinct = names.all_changes(before.names, (_, _, now) => {
      names.count_by(it => it.spelled, spelling.key(now else return true)) <= 1
    })

    kept_distinct = tx.keeps_rule("nobody is given another member's name", are_distinct)
    proved require kept_distinct

    kept_joining = tx.keeps_rule(
      "only an admin closes or opens joining",
      is_joining_open == before.is_joining_open or is_admin,
    )
    proved require kept_joining

    // Each account gets its name in the change that adds it. ADMIN_EMAIL's counts as the admin's
    // own.
    adds_nobody = names.all_changes(before.names, (_, was, _) => was is not none)
    kept_closed = tx.keeps_rule(
      "while joining is closed, only staff add a member",
      before.is_joining_open or adds_nobody or tx.role >= Role.staff.rank(),
    )
    proved require kept_closed

    // Deleting an invitation removes its name in the same change.
    strands_nobody = names.all_changes(before.names, (member_id, _, now) => {
      now is not none or tournaments.all().values().all(it => rules.has_no_part_in(it, member_id))
    })

    kept_places = tx.keeps_rule("no entrant or organizer is removed from the club", strands_nobody)
    proved require kept_places

    organizer_edits = tournaments.all_changes(before.tournaments, (_, was, now) => {
      rules.only_organizer_edits(was, now, tx.user_id)
    })

    kept_edits =
      tx.keeps_rule("only the organizer creates, starts, edits or deletes", organizer_edits)
    proved require kept_edits

    // The rules below are about edits, and wouldn't see what a tournament was created with.
    begins_empty = tournaments.all_changes(before.tournaments, (_, was, now) => {
      was is not none or now?.entrants().size() == 0
    })

    kept_begins_empty = tx.keeps_rule("a new tournament has no entrants", begins_empty)
    proved require kept_begins_empty

    handed_over = all_edits(before, after, (was, now) => {
      now.organizer_id == was.organizer_id or was.organizer_id == tx.user_id or is_admin
    })

    kept_handover = tx.keeps_rule("only the organizer or an admin hands it over", handed_over)
    proved require kept_handover

    organizer_ranks =
      all_edits(before, after, (was, now) => rules.only_organizer_ranks(was, now, tx.user_id))
    kept_ranks = tx.keeps_rule("only the organizer ranks the entrants", organizer_ranks)
    proved require kept_ranks

    chosen_in_turn =
      all_edits(before, after, (was, now) => rules.only_chooser_chooses(was, now, tx.user_id))
    kept_turns =
      tx.keeps_rule("only the player whose turn it is, or the organizer, chooses", chosen_in_turn)
    proved require kept_turns

    is_as_instructed = tournaments.all_changes(before.tournaments, (id, was, now) => {
      (some(previous), some(current)) = (was, now) else return true
      rules.automatic_choices_are_due(
        previous,
        current,
        tx.now,
        before.choosers_shortlist(id, previous),
      )
    })

    kept_instructions = tx.keeps_rule("an automatic choice is the one that's due", is_as_instructed)
    proved require kept_instructions

    players_report = all_edits(
      before,
      after,
      (was, now) => rules.only_players_report(was, now, tx.user_id, is_admin),
    )
    kept_reports = tx.keeps_rule("only its players or a referee change a result", players_report)
    proved require kept_reports

    takes_two =
      all_edits(before, after, (was, now) => rules.nobody_confirms_alone(was, now, tx.user_id))
    kept_takes_two = tx.keeps_rule("nobody confirms their own report", takes_two)
    proved require kept_takes_two

    defeats_stand = tournaments.all_changes(before.tournaments, (_, was, now) => {
      rules.own_defeats_stand(was else return true, now, tx.user_id)
    })

    kept_defeats = tx.keeps_rule("nobody erases their own defeat", defeats_stand)
    proved require kept_defeats

    reports_stand = tournaments.all_changes(before.tournaments, (_, was, now) => {
      now is not none or not rules.has_unsettled_result(was else return true, tx.user_id)
    })

    kept_unsettled = tx.keeps_rule("nobody deletes their own unsettled result", reports_stand)
    proved require kept_unsettled

    cleared_fairly = all_edits(before, after, (was, now) => {
      rules.own_results_are_cleared_fairly(was, now, tx.user_id)
    })

    kept_clearing =
      tx.keeps_rule("a player clears only a win, or their word against a guest", cleared_fairly)
    proved require kept_clearing

    own_choices =
      all_edits(before, after, (was, now) => rules.choices_are_signed(was, now, tx.user_id))
    kept_own_choices = tx.keeps_rule("nobody chooses or speaks in another's name", own_choices)
    proved require kept_own_choices

    own_reports =
      all_edits(before, after, (was, now) => rules.reports_are_signed(was, now, tx.user_id))
    kept_own_reports = tx.keeps_rule("nobody reports in another's name", own_reports)
    proved require kept_own_reports

    rivals_stand =
      all_edits(before, after, (was, now) => rules.opponents_reports_stand(was, now, tx.user_id))
    kept_rivals = tx.keeps_rule("no player replaces an opponent's undisputed report", rivals_stand)
    proved require kept_rivals

    disputes_last = all_edits(before, after, rules.disputes_last)
    kept_disputes = tx.keeps_rule("a dispute lasts until it's confirmed or cleared", disputes_last)
    proved require kept_disputes

    loses_nothing = all_edits(before, after, rules.reopening_loses_nothing)
    kept_reopening = tx.keeps_rule("reopening the entries loses no choice or result", loses_nothing)
    proved require kept_reopening

    is_one_step =
      all_edits(before, after, (was, now) => rules.one_step_at_a_time(was, now, tx.user_id))
    kept_one_step = tx.keeps_rule("a change takes one step, or only confirms reports", is_one_step)
    proved require kept_one_step

    goes_on =
      all_edits(before, after, (was, now) => rules.is_stalled(was) or not rules.is_stalled(now))
    kept_going = tx.keeps_rule("no change stalls a tournament", goes_on)
    proved require kept_going

    are_marked = all_edits(before, after, rules.given_back_turns_are_marked)
    kept_given_back = tx.keeps_rule("a turn that's given back stays so until it ends", are_marked)
    proved require kept_given_back

    is_timed_fairly =
      all_edits(before, after, (was, now) => rules.turns_get_their_time(was, now, tx.now))
    kept_clock = tx.keeps_rule("each turn gets the whole time limit", is_timed_fairly)
    proved require kept_clock

    only_own_shortlist = shortlists.all_changes(before.shortlists, (key, _, now) => {
      if 0 <= key.1 < round_count(tournaments.get(key.0)) {
        key.2 == tx.user_id
      } else {
        now is none
      }
    })

    kept_shortlists = tx.keeps_rule("only its owner edits a shortlist", only_own_shortlist)
    proved require kept_shortlists

    go_with_round = tournaments.all_changes(before.tournaments, (id, was, now) => {
      after.has_dropped_shortlists(id, kept: round_count(now), had: round_count(was))
    })

    kept_undoing = tx.keeps_rule("a shortlist goes with its round", go_with_round)
    proved require kept_undoing

    is_true_record = events.all_changes(before.events, (key, was, now) => {
      event = now else return not tournaments.has(key.0)
      tournament = tournaments.get(key.0) else return false
      is_signed = if event.is_automatic {
        previous = before.tournaments.get(key.0) else return false
        rules.automatic_choice(previous, tournament)?.made_by == event.actor_id
      } else {
        event.actor_id == tx.user_id
      }

      was is none and is_signed and event.at == tx.now
    })

    kept_true_record = tx.keeps_rule("the timeline isn't forged or rewritten", is_true_record)
    proved require kept_true_record

    are_named = events.all_changes(before.events, (_, _, now) => {
      event = now else return true
      event.actor_name == names.get(event.actor_id)
    })

    kept_named = tx.keeps_rule("an entry has the name that it was made under", are_named)
    proved require kept_named

    is_recorded = tournaments.all_changes(before.tournaments, (id, _, now) => {
      now is none or events.count_under(id) > before.events.count_under(id)
    })

    kept_recorded = tx.keeps_rule("every change is in the timeline", is_recorded)
    proved require kept_recorded

    are_news = events.all_changes(before.events, (key, _, now) => {
      now is none or tournaments.get(key.0) != before.tournaments.get(key.0)
    })

    kept_news = tx.keeps_rule("an entry is only added with a change", are_news)
    proved require kept_news

    leaves_nothing = tournaments.all_changes(before.tournaments, (id, _, now) => {
      now is not none or events.count_under(id) == 0
    })

    kept_deleting = tx.keeps_rule("the timeline goes with its tournament", leaves_nothing)
    proved require kept_deleting

    today = member_day(tx.user_id, tx.now)
    has_changes_left = events.all_changes(before.events, (_, _, now) => {
      event = now else return true
      event.is_automatic or events.count_by(it => it.changes, today) <= most_daily_changes
    })

    kept_changes = tx.keeps_rule("a member makes only so many changes a day", has_changes_left)
    proved require kept_changes

    has_tournaments_left = tournaments.all_changes(before.tournaments, (_, was, _) => {
      created = events.count_by(it => it.creations, today)
      was is not none
        or before.events.count_by(it => it.creations, today) < created <= most_daily_tournaments
    })

    kept_tournaments =
      tx.keeps_rule("a member creates only so many tournaments a day", has_tournaments_left)
    proved require kept_tournaments
  }
}

fn State.choosers_shortlist(self, id: Str, tournament: Tournament) -> List<Player> {
  turn = tournament.turn() else return []
  :member(member_id) = turn.chooser else return []
  @shortlists.get((id, turn.round, member_id)) else []
}

// Whether no shortlist is left in a round that has gone, when a tournament `had` so many rounds.
fn State.has_dropped_shortlists(self, id: Str, kept: Int, had: Int) -> Bool {
  if kept >= had { return true }
  if kept == 0 { return @shortlists.count_under(id) == 0 }
  every round in kept..had { @shortlists.count_under((id, round)) == 0 }
}

pub proof fn one_round_is_dropped(db: State, id: Str, kept: Int, had: Int) {
  require kept > 0 and had <= kept + 1 and db.has_no_shortlists(id, kept)
  claim db.has_dropped_shortlists(id, kept, had)
}

fn round_count(tournament: Tournament?) -> Int { tournament?.rounds().size else 0 }

// Tests each tournament that was there before a change, and has been edited by it.
inline fn all_edits(before: State, after: State, rule: fn(Tournament, Tournament) -> Bool) -> Bool {
  after.tournaments.all_changes(before.tournaments, (_, was, now) => {
    rule(was else return true, now else return true)
  })
}
