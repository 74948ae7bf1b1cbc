// Whose turn it is, and who is left for them to choose.
import calls { Seen }
import widgets/dialog
import ../../share/overview { Overview, RoundView, Seat, Turn }
import ../../src/choosing
import ./confirm_reported { RoundProgress }
import ./deadline { Deadline }
import ./layout { Field }
import ./player_name { PlayerName }

// Give this the turn as its key, so that a question that's open goes when the turn moves on.
pub view ChoosingPanel(overview: Overview, turn: Turn, on.open_list) {
  var candidate: Seat? = none

  round = overview.rounds.get(turn.round) else return
  chooser = overview.chooser() else return

  <div class="spotlight dark choosing">
    <RoundProgress overview={overview} on.open_list={on.open_list()}>
      <hgroup>
        <p class="eyebrow">
          "{round.name} · Choice {round.matches.size + 1} of {round.top_half - round.byes - 1}"
        </p>
        <h2 aria-live="polite">
          if chooser.player == overview.me {
            "Your turn. Whom will you face?"
          } else {
            "{chooser.mention()} is choosing"
          }
        </h2>
        <p class="stakes">"Rank #{chooser.rank} is at stake. {who_is_next(round, chooser)}"</p>
        if overview.deadline is some(at) {
          <p><b><Deadline at={at}/></b></p>
        } else if overview.time_limit is not none {
          <p>"This turn was given back, so it has no deadline."</p>
        }
      </hgroup>
    </RoundProgress>
    <ul class="tiles">
      for seat in round.available() key seat.player {
        <li>
          <button
            class="plain candidate"
            aria-label="Choose {seat.name}"
            disabled={not overview.may_choose}
            on.click={@candidate = seat}
          >
            <PlayerName seat={seat} me={overview.me}/>
            if form_so_far(overview, seat, turn) is some(note) {
              <small class="note">{note}</small>
            }
          </button>
        </li>
      }
    </ul>
    if overview.may_choose and chooser.player != overview.me {
      <small class="muted">"As the organizer, you can choose for {chooser.mention()}."</small>
    }
  </div>
  if @candidate is some(opponent) {
    <ChoiceDialog
      overview={overview}
      turn={turn}
      chooser={chooser}
      opponent={opponent}
      on.close={@candidate = none}
    />
  }
}

fn who_is_next(round: RoundView, chooser: Seat) -> Text {
  next = round.seats[chooser.rank]
  if next.rank == round.top_half {
    "{next.mention()} gets whoever is left."
  } else {
    "{next.mention()} chooses next."
  }
}

// What a chooser would want to know about a possible opponent. There's nothing in the first round.
fn form_so_far(overview: Overview, seat: Seat, turn: Turn) -> Text? {
  previous = try overview.rounds.get(turn.round - 1)
  entered = try overview.entrants.first_where(entrant => entrant.player == seat.player)
  won = previous.match_of(seat.player) else return "Entered as #{entered.rank} · Had a bye"
  "Entered as #{entered.rank} · Beat {won.fixture.opponent_of(seat.player).mention()}"
}

view ChoiceDialog(overview: Overview, turn: Turn, chooser: Seat, opponent: Seat, on.close) {
  is_me = chooser.player == overview.me

  <dialog.Dialog aria-label="Make the choice" on.close={on.close()}>
    <h2>
      if is_me {
        "Face {opponent.mention()}?"
      } else {
        "Have {chooser.mention()} face {opponent.mention()}?"
      }
    </h2>
    <form
      on.submit={
        // allow(unchecked-edit): this dialog closes as soon as the turn changes.
        await Server.choosing.choose(overview.id, Seen.of(turn), opponent.player, form)
      }
    >
      <p>"If {opponent.mention()} wins, they go from rank #{opponent.rank} to #{chooser.rank}."</p>
      <fieldset name="remark">
        if overview.may_remark {
          <Field
            label="A word for the record (optional)"
            name="remark"
            placeholder="I like my chances."
            autocomplete="off"
          />
        }
      </fieldset>
      <footer>
        <button type="button" on.click={on.close()}>"Think again"</button>
        <button class="primary">"Lock it in"</button>
      </footer>
    </form>
  </dialog.Dialog>
}
