// The choices that are made by themselves.
import server/backend { Tx }
import server/jobs
import ../share/players { Player }
import ./round { Choice }
import ./showing
import ./state { State, database }
import ./timeline
import ./tournament { Tournament }

pub fn add_jobs(edit router: backend.Router) {
  router.background(
    () => jobs.when_due(database, db => db.tournaments.times(it => it.deadlines), run_out)
  )
}

// The next turn's time counts from now, and not from this deadline, so an outage costs one turn.
fn run_out(edit db: State, edit tx: Tx, id: Str) {
  tournament = db.tournaments.get(id) else panic("a row that's due is there")
  if not tournament.is_out_of_time(tx.now) { return }
  turn = tournament.turn() else panic("only a turn has a deadline")
  opponent = tournament.rounds()[turn.round].lowest_available()
  choice = Choice { made_by: tournament.organizer_id, remark: "", means: :timeout }
  deed = "gave {showing.name_of(db, opponent)} to {showing.name_of(db, turn.chooser)}"
  choose(
    edit db,
    edit tx,
    id,
    tournament,
    opponent,
    choice,
    "{deed} by standing instruction, since time ran out",
  )
}

fn choose(
  edit db: State,
  edit tx: Tx,
  id: Str,
  tournament: Tournament,
  opponent: Player,
  choice: Choice,
  deed: Str,
) {
  :started(saved) = tournament.stage else panic("there are no turns before the start")
  var bracket = copy saved
  bracket.choose(opponent, choice) catch _ { panic("the opponent was found to be available") }
  db.tournaments.put(id, tournament.with_stage(:started(bracket), tx.now))
  timeline.add_automatic(edit db, edit tx, id, choice.made_by, deed)
}
