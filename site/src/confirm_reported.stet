// Confirming the round's reported results in one go.
import calls { Seen }
import icons { Icon }
import widgets/dialog
import widgets/toasts
import ../../share/direction { isolated }
import ../../share/overview { Overview, ReportedResult }
import ../../src/reporting
import ./wording

// `children` says how far the round has got, and the organizer's button goes beside that.
pub view RoundProgress(overview: Overview, on.open_list, children: view()) {
  <div class="round-progress">
    children()
    if not overview.to_confirm.is_empty() {
      <button on.click={on.open_list()}>
        <Icon name={icons.check_check}/>"Confirm reported results"
      </button>
    }
  </div>
}

// Give this the list as it was when the button was pressed.
pub view ConfirmReportedDialog(id: Text, listed: List<ReportedResult>, on.close) {
  <dialog.Dialog class="reported" aria-label="Reported results" on.close={on.close()}>
    <h2>{listed.size.with_noun("reported result", "reported results")}</h2>
    <ol class="list" tabindex="0" aria-label="Results to confirm">
      for reported in listed key reported.fixture.place {
        <li>
          <div>
            <span>{wording.reported_win(reported.fixture)}</span>
            <small>"Reported by {isolated(reported.reporter)}"</small>
          </div>
        </li>
      }
    </ol>
    <footer>
      <button on.click={on.close()}>"Cancel"</button>
      <button
        class="primary"
        on.click={
          // allow(unchecked-edit): no refresh changes this list.
          confirmed = await Server.reporting.confirm_listed(id, Seen.of(listed))
          announce(confirmed, left: listed.size - confirmed)
          on.close()
        }
      >
        "Confirm {listed.size.with_noun("result", "results")}"
      </button>
    </footer>
  </dialog.Dialog>
}

fn announce(confirmed: Int, left: Int) {
  done = "{confirmed.with_noun("result was", "results were")} confirmed."
  if left == 0 { return toasts.show(done, kind: :success) }
  rest = left.with_noun("was left, since it", "were left, since they")
  toasts.show("{done} {rest} had changed.", kind: :warning, duration: 15s)
}
