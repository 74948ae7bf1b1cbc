// Saving a change that may begin a turn, and what then happens by itself as the turn begins or runs
// out. Each automatic choice is a change of its own, which a job makes.
import server/backend { Tx }
import server/jobs
import ../share/players { Player }
import ./bracket { Bracket }
import ./round { Choice }
import ./showing
import ./state { State, TurnKey, database }
import ./timeline
import ./tournament { Tournament }
import ./turn_mail

pub fn add_jobs(edit router: backend.Router) {
  router.background(() => jobs.when_due(database, db => db.new_turns.times(it => it.begun), begin))
  router.background(
    () => jobs.when_due(database, db => db.tournaments.times(it => it.deadlines), run_out)
  )
}

// Saves a bracket that has just been made or changed.
pub fn save_bracket(edit db: State, edit tx: Tx, id: Str, was: Tournament, take bracket: Bracket) {
  save(edit db, edit tx, id, was, was.with_stage(:started(bracket), tx.now))
}

// Every change to a tournament's bracket or its clock is saved here, since it may begin a turn or
// restart its clock. This does the same whether or not there's a shortlist.
pub fn save(edit db: State, edit tx: Tx, id: Str, was: Tournament, now: Tournament) {
  claim db.tournaments.row(id) is some(saved) and identical(saved, now)

  db.tournaments.put(id, now)
  if now.rounds().size > was.rounds().size { turn_mail.announce_round(edit tx, id, now) }
  turn = now.turn() else return
  if now.clock is :given_back { return }  // No shortlist chooses for it, and nobody is mailed.
  if was.turn() != turn or now.time_limit != was.time_limit {
    db.new_turns.put((id, turn.chooser.key()), tx.now)
  }
}

fn begin(edit db: State, edit tx: Tx, key: TurnKey) {
  db.new_turns.remove(key)
  (id, chooser_key) = key
  tournament = db.tournaments.get(id) else return
  if tournament.turn()?.chooser.key() != chooser_key { return }
  if not use_shortlist(edit db, edit tx, id, tournament) {
    turn_mail.announce_clock(edit tx, id, tournament)
  }
}

// The next turn's time counts from now, and not from this deadline, so an outage costs one turn.
fn run_out(edit db: State, edit tx: Tx, id: Str) {
  tournament = db.tournaments.get(id) else panic("a row that's due is there")
  if not tournament.is_out_of_time(tx.now) { return }

  // If the server stopped just as the turn began, its shortlist has yet to be tried.
  if use_shortlist(edit db, edit tx, id, tournament) { return }

  turn = tournament.turn() else panic("only a turn has a deadline")
  opponent = tournament.rounds()[turn.round].lowest_available()
  choice = Choice { made_by: tournament.organizer_id, remark: "", means: :timeout }
  choose(edit db, edit tx, id, tournament, opponent, choice)
  pair = "{showing.mention(db, opponent)} to {showing.mention(db, turn.chooser)}"
  deed = "gave {pair} by standing instruction, since time ran out"
  timeline.add_automatic(edit db, edit tx, id, choice.made_by, deed)
}

// Returns whether it made a choice.
fn use_shortlist(edit db: State, edit tx: Tx, id: Str, tournament: Tournament) -> Bool {
  if tournament.clock is :given_back { return false }
  (member_id, opponent) = first_shortlisted(db, id, tournament) else return false
  choice = Choice { made_by: member_id, remark: "", means: :shortlist }
  choose(edit db, edit tx, id, tournament, opponent, choice)
  deed = "chose {showing.mention(db, opponent)} from a shortlist"
  timeline.add_automatic(edit db, edit tx, id, choice.made_by, deed)
  true
}

// The id of the member whose turn it is, and the first available player on their shortlist.
fn first_shortlisted(db: State, id: Str, tournament: Tournament) -> (Text, Player)? {
  turn = try tournament.turn()
  :member(member_id) = turn.chooser else return none
  round = tournament.rounds()[turn.round]
  listed = db.shortlist((id, turn.round, member_id))
  opponent = try listed.first_where(
    player => round.ranking.rank_of(player) is some(rank) and round.is_available(rank)
  )
  (member_id, opponent)
}

fn choose(edit db: State, edit tx: Tx, id: Str, was: Tournament, opponent: Player, choice: Choice) {
  :started(saved) = was.stage else panic("there are no turns before the start")
  var bracket = copy saved
  bracket.choose(opponent, choice) catch _ { panic("the opponent was found to be available") }
  save_bracket(edit db, edit tx, id, was, bracket)
}
