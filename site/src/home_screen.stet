// The first screen lists the club's tournaments.
import icons { Icon }
import router
import widgets/dialog
import ../../src/tournaments { Summary }
import ./layout { Field, MemberLayout }

view HomeScreen() at "/" in MemberLayout {
  live summaries = await Server.tournaments.list()
  var is_creating = false

  <header>
    <h1>"Club tournaments"</h1>
    <button class="primary" on.click={@is_creating = true}>
      <Icon name={icons.plus}/>"New tournament"
    </button>
  </header>
  if @summaries.is_empty() {
    <div class="empty">
      <Icon name={icons.trophy}/>
      <h2>"No tournaments yet"</h2>
      <p>"Create one, and you'll be its organizer."</p>
    </div>
  }
  <ul class="tiles">
    for summary in @summaries { <TournamentTile summary={summary}/> }
  </ul>
  if @is_creating { <NewTournament on.close={@is_creating = false}/> }
}

view TournamentTile(summary: Summary) {
  <li class="card tournament">
    <h3><a href="/tournaments/{summary.id}">{summary.title}</a></h3>
    <p class="muted">"Organized by {summary.organizer}"</p>
  </li>
}

view NewTournament(on.close) {
  <dialog.Dialog aria-label="Create a tournament" on.close={on.close()}>
    <h2>"Create a tournament"</h2>
    <form
      on.submit={
        id = await Server.tournaments.create(form)
        router.push("/tournaments/{id}")
      }
    >
      <Field label="Name" name="title" placeholder="Spring Cup" required autofocus/>
      <label>
        "Description"
        <textarea
          name="description"
          placeholder="Where and when it's played, and what wins a match"
        ></textarea>
      </label>
      <footer>
        <button type="button" on.click={on.close()}>"Cancel"</button>
        <button class="primary">"Create"</button>
      </footer>
    </form>
  </dialog.Dialog>
}
