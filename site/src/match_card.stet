// One match, with the buttons that this user may press.
import calls
import icons { Icon }
import ../../share/direction { isolated }
import ../../share/overview { Fixture, MatchView, Overview }
import ../../share/results { Side }
import ../../src/reporting
import ./correction_buttons { CorrectionButtons }
import ./player_name { PlayerName }
import ./report_dialog { ReportDialog }
import ./wording

pub view MatchCard(overview: Overview, shown: MatchView) {
  live fixture = shown.fixture
  live decision = calls.deciding_on(@fixture)
  var is_reporting = false

  <article class="card match" aria-label={wording.pair(@fixture)}>
    <div class="top">
      <small class="origin muted">{wording.origin(shown)}</small>
      <StatusBadge shown={shown}/>
    </div>
    for side in Side.all {
      seat = @fixture.seat(side)
      <div class="side" class.lost={@fixture.loser() == seat}>
        <PlayerName seat={seat} me={overview.me}/>
        if @fixture.winner() == seat { <Icon name={icons.check} class="success"/> }
      </div>
    }
    if not shown.remark.is_empty() {
      <p class="remark">"“{isolated(shown.remark)}” — {@fixture.favorite.mention()}"</p>
    }
    if wording.news(shown) is some(news) { <p class="news" role="status">{news}</p> }
    if shown.is_organizer_against_member and @fixture.status is :reported | :disputed {
      <small class="way-out muted">
        "This is the organizer's own match. An admin can settle it, unless they're playing in it, or the tournament can be handed over."
      </small>
    }
    <div class="row buttons">
      if shown.may_answer {
        <button
          class="primary small"
          on.click={await Server.reporting.confirm(overview.id, @decision.seen)}
        >
          "Confirm"
        </button>
      }
      if shown.must_answer() {
        <button
          class="small"
          on.click={await Server.reporting.dispute(overview.id, @decision.seen)}
        >
          "Dispute"
        </button>
      } else if shown.my_part is not :spectator and @fixture.status is not :confirmed {
        <button class="small" on.click={@is_reporting = true}>{report_label(shown)}</button>
      }
      <CorrectionButtons id={overview.id} shown={shown}/>
    </div>
    if @is_reporting {
      <ReportDialog
        id={overview.id}
        shown={shown}
        seen={@decision.seen}
        is_organizer={overview.is_organizer}
        on.close={@is_reporting = false}
      />
    }
  </article>
}

fn report_label(shown: MatchView) -> Text {
  if shown.my_part is :referee { return "Record the result" }
  if shown.fixture.status is :unplayed { "Report the result" } else { "Report again" }
}

view StatusBadge(shown: MatchView) {
  match shown.fixture.status {
    :unplayed => <span class="badge">"To be played"</span>
    :reported => <span class="badge primary">"To be confirmed"</span>
    :disputed => <span class="badge danger">"Disputed"</span>
    :confirmed if shown.is_regretted() => <span class="badge danger">"Regretted"</span>
    :confirmed if shown.fixture.is_upset() => <span class="badge warning">"Upset"</span>
    :confirmed => <span class="badge success">"Confirmed"</span>
  }
}
