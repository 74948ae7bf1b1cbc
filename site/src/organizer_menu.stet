// What the organizer can do to the tournament as a whole. An admin can only hand it over.
import calls
import editing { Draft }
import icons { Icon }
import router
import widgets/combobox { Option }
import widgets/dialog
import widgets/menus
import widgets/toasts
import ../../share/direction { isolated }
import ../../share/overview { Overview }
import ../../src/account
import ../../src/corrections
import ../../src/tournaments
import ./layout { Field }
import ./member_search
import ./time_limit_dialog { TimeLimitDialog }

type OpenForm = details | time_limit | handover

pub view OrganizerMenu(overview: Overview) {
  var open_form: OpenForm? = none
  live decision = calls.deciding_on(overview.revision)

  action delete() {
    skip if running

    detail = "Its choices and results go too, and this can't be undone."
    if await dialog.confirm(
      "Delete {isolated(overview.details.title)}?",
      detail: detail,
      accept: "Delete it",
      is_destructive: true,
    ) {
      await Server.tournaments.delete(overview.id, @decision.seen)
      router.push("/")
    }
  }

  <menus.Menu>
    view label() { <Icon name={icons.settings}/>"Manage" }
    if overview.is_organizer {
      <menus.MenuItem on.click={@open_form = :details}>"Edit the details"</menus.MenuItem>
      <menus.MenuItem on.click={@open_form = :time_limit}>"Set the time limit"</menus.MenuItem>
    }
    if overview.may_reopen_entries {
      <menus.MenuItem on.click={await Server.corrections.reopen_entries(overview.id)}>
        "Reopen the entries"
      </menus.MenuItem>
    }
    <menus.MenuItem on.click={@open_form = :handover}>"Change the organizer"</menus.MenuItem>
    if overview.may_delete {
      <menus.MenuItem class="danger" on.click={delete()}>"Delete the tournament"</menus.MenuItem>
    }
  </menus.Menu>
  if @open_form is some(:details) {
    <DetailsDialog overview={overview} on.close={@open_form = none}/>
  }
  if @open_form is some(:time_limit) {
    <TimeLimitDialog overview={overview} on.close={@open_form = none}/>
  }
  if @open_form is some(:handover) {
    <HandoverDialog overview={overview} on.close={@open_form = none}/>
  }
}

view DetailsDialog(overview: Overview, on.close) {
  var draft = Draft.of(overview.details)

  <dialog.Dialog aria-label="Details" on.close={on.close()}>
    <h2>"Edit the details"</h2>
    <form
      edits={edit @draft}
      key={overview.id}
      on.submit={
        await Server.tournaments.update(overview.id, form)
        on.close()
      }
    >
      <Field label="Name" value={edit @draft.title} required/>
      <label>"Description" <textarea value={edit @draft.description}></textarea></label>
      <footer>
        <button type="button" on.click={on.close()}>"Cancel"</button>
        <button class="primary">"Save"</button>
      </footer>
    </form>
  </dialog.Dialog>
}

view HandoverDialog(overview: Overview, on.close) {
  var search = ""
  live members = Server.account.members()
  live options = @members.map(everyone => member_search.options(everyone, @search))

  <dialog.Dialog aria-label="Handover" on.close={on.close()}>
    <h2>"Change the organizer"</h2>
    <form
      on.submit={
        // allow(unchecked-edit): the field starts out blank.
        await Server.tournaments.hand_over(overview.id, form)
        toasts.show("The tournament has been handed over.", kind: :success)
        on.close()
      }
    >
      <p>
        "They'll take the place of {isolated(overview.organizer)}. Only they or an admin can hand it back."
      </p>
      <label>
        "New organizer"
        <combobox.SearchableSelect
          name="member_id"
          placeholder="Search by name"
          options={@options}
          on.search={@search = value}
          required
        />
      </label>
      <footer>
        <button type="button" on.click={on.close()}>"Cancel"</button>
        <button class="primary">"Hand it over"</button>
      </footer>
    </form>
  </dialog.Dialog>
}
