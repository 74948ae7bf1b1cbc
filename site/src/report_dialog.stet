// The form for saying who won.
import calls { Seen }
import widgets/dialog
import ../../share/overview { Fixture, MatchView }
import ../../share/results { Side }
import ../../src/reporting
import ./layout { Field }
import ./wording

pub view ReportDialog(
  id: Text,
  shown: MatchView,
  seen: Seen<Fixture>,
  is_organizer: Bool,
  on.close,
) {
  <dialog.Dialog aria-label="The result" on.close={on.close()}>
    <h2>{wording.pair(shown.fixture)}</h2>
    <form
      on.submit={
        // If the opponent has reported since this opened, `seen` would stop the first press on the
        // page, which can only say that something has changed. Sending the match as it is now lets
        // the press reach the server, whose refusal says what was reported and how to answer it.
        // allow(unchecked-edit): the server saves no report over an opponent's undisputed one.
        sent = if shown.must_answer() { Seen.of(shown.fixture) } else { seen }
        await Server.reporting.report(id, sent, form)
        on.close()
      }
    >
      <fieldset>
        <legend>"Who won?"</legend>
        for side in Side.all {
          <label>
            <input type="radio" name="winner" value={side.name} required/>
            "{shown.fixture.seat(side).mention()} won"
          </label>
        }
      </fieldset>
      <Field
        label="Score, with the winner's first (optional)"
        name="score"
        placeholder="3–1, or walkover"
        autocomplete="off"
      />
      <p class="muted">
        if shown.my_part is :referee and is_organizer {
          "As the organizer, you confirm this by saving it."
        } else if shown.my_part is :referee {
          "As an admin, you confirm this by saving it."
        } else {
          "This counts once it has been confirmed."
        }
      </p>
      <footer>
        <button type="button" on.click={on.close()}>"Cancel"</button>
        <button class="primary">"Save the result"</button>
      </footer>
    </form>
  </dialog.Dialog>
}
