// The first screen has what's waiting for this member, and then all the club's tournaments.
import icons { Icon }
import router
import widgets/dialog
import ../../share/direction { isolated }
import ../../src/tournaments { Phase, Summary }
import ./deadline { Deadline }
import ./how_it_works { HowItWorks }
import ./layout { Field, MemberLayout }

view HomeScreen() at "/" in MemberLayout {
  live summaries = await Server.tournaments.list()
  live waiting = @summaries.filter(summary => summary.to_do is not none)
  var is_creating = false

  <header>
    <h1>"Club tournaments"</h1>
    <button class="primary" on.click={@is_creating = true}>
      <Icon name={icons.plus}/>"New tournament"
    </button>
  </header>
  if not @waiting.is_empty() {
    <ToDoList waiting={@waiting}/>
  } else if not @summaries.any(summary => summary.has_entered) {
    <HowItWorks/>
  }
  if @summaries.is_empty() {
    <div class="empty">
      <Icon name={icons.trophy}/>
      <h2>"No tournaments yet"</h2>
      <p>"Create one, and you'll be its organizer."</p>
    </div>
  }
  for phase in Phase.all {
    in_phase = @summaries.filter(summary => summary.phase == phase)
    if in_phase.is_empty() { continue }
    <div class="stack phase">
      <h2>{heading(phase)}</h2>
      <ul class="tiles">
        for summary in in_phase { <TournamentTile summary={summary}/> }
      </ul>
    </div>
  }
  if @is_creating { <NewTournament on.close={@is_creating = false}/> }
}

table heading(phase: Phase) -> Str {
  :playing  => "In play"
  :entering => "Open for entries"
  :finished => "Finished"
}

view ToDoList(waiting: List<Summary>) {
  <div class="spotlight dark">
    <h2>"Waiting for you"</h2>
    <ul class="tiles">
      for summary in waiting {
        <li>
          <a class="to-do" href="/tournaments/{summary.id}">
            <span>
              <b>{summary.to_do else ""}</b>
              <small class="muted">{summary.title}</small>
              if summary.deadline is some(at) { <small><Deadline at={at}/></small> }
            </span>
            <Icon name={icons.arrow_right}/>
          </a>
        </li>
      }
    </ul>
  </div>
}

view TournamentTile(summary: Summary) {
  <li class="card tournament">
    <div class="row">
      <h3><a href="/tournaments/{summary.id}">{summary.title}</a></h3>
      if summary.has_entered { <span class="badge end">"You entered"</span> }
    </div>
    <p class="headline">{summary.headline}</p>
    <small class="muted">
      "{summary.entrants.with_noun("entrant", "entrants")} · Organized by {isolated(summary.organizer)}"
    </small>
  </li>
}

view NewTournament(on.close) {
  <dialog.Dialog aria-label="Create a tournament" on.close={on.close()}>
    <h2>"Create a tournament"</h2>
    <form
      on.submit={
        id = await Server.tournaments.create(form)
        router.push("/tournaments/{id}")
      }
    >
      <Field label="Name" name="title" placeholder="Spring Cup" required autofocus/>
      <label>
        "Description"
        <textarea
          name="description"
          placeholder="Where and when it's played, and what wins a match"
        ></textarea>
      </label>
      <footer>
        <button type="button" on.click={on.close()}>"Cancel"</button>
        <button class="primary">"Create"</button>
      </footer>
    </form>
  </dialog.Dialog>
}
