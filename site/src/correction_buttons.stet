// The buttons for undoing a match's choice or result.
import calls
import icons { Icon }
import widgets/dialog
import ../../share/overview { MatchView }
import ../../src/corrections
import ./wording

pub view CorrectionButtons(id: Text, shown: MatchView) {
  live decision = calls.deciding_on(shown.fixture)

  action take_back_choice() {
    skip if running

    detail =
      "It will be {shown.fixture.favorite.mention()}'s turn again, until someone chooses by hand."
    if await dialog.confirm("Take back this choice?", detail: detail, accept: "Take it back") {
      await Server.corrections.take_back_choice(id, @decision.seen)
    }
  }

  action clear_result() {
    skip if running

    detail =
      "{wording.news(shown) else ""} If you clear that, the next round waits for a new result."
    if await dialog.confirm(
      "Clear this result?",
      detail: detail,
      accept: "Clear it",
      is_destructive: true,
    ) {
      await Server.corrections.clear_result(id, @decision.seen)
    }
  }

  pair = wording.pair(shown.fixture)

  if shown.may_take_back {
    <button
      class="ghost small end"
      aria-label="Take back choice: {pair}"
      on.click={take_back_choice()}
    >
      <Icon name={icons.undo_2}/>"Take back choice"
    </button>
  }
  if shown.may_clear {
    <button class="ghost small end" aria-label="Clear result: {pair}" on.click={clear_result()}>
      <Icon name={icons.undo_2}/>"Clear"
    </button>
  }
}
