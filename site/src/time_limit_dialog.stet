// Setting, changing or removing the time limit.
import editing { Draft }
import widgets/dialog
import ../../share/overview { Overview }
import ../../share/time_limits { TimeLimit }
import ../../src/choosing
import ./layout { Field }

const usual_limits: [TimeLimit] = [10, 60, 720, 1440]

pub view TimeLimitDialog(overview: Overview, on.close) {
  var draft = Draft.of(overview.time_limit)

  <dialog.Dialog aria-label="Time limit" on.close={on.close()}>
    <h2>"Time for each turn"</h2>
    <form
      edits={edit @draft}
      key={overview.id}
      on.submit={
        await Server.choosing.set_time_limit(overview.id, form)
        on.close()
      }
    >
      <p>
        "A player whose time runs out is given the lowest-ranked opponent who's available. A new limit restarts the current turn's clock."
      </p>
      <Field label="Minutes" value={edit @draft} inputmode="numeric" placeholder="No limit"/>
      <div class="row">
        for limit in usual_limits {
          <button type="button" class="small" on.click={@draft.set(limit)}>
            {time_limits.in_words(limit)}
          </button>
        }
        <button type="button" class="small" on.click={@draft.set(none)}>"No limit"</button>
      </div>
      <footer>
        <button type="button" on.click={on.close()}>"Cancel"</button>
        <button class="primary">"Save"</button>
      </footer>
    </form>
  </dialog.Dialog>
}
