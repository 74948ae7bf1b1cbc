// The user's own shortlist, while their turn to choose is still to come.
import editing { Draft }
import icons { Icon }
import extra/sortable { Sortable }
import widgets/dialog
import ../../share/overview { Overview, RoundView, Seat }
import ../../share/players { Player }
import ../../src/shortlists { Shortlist }
import ./player_name { PlayerName }

pub view ShortlistCard(overview: Overview, saved: Shortlist) {
  var is_editing = false

  round = overview.rounds.get(saved.round) else return

  <aside class="card stack shortlist">
    <h2 class="eyebrow">"Your shortlist"</h2>
    <p class="muted">
      "When your turn comes, it chooses its first name that's still available. Only you can see it."
    </p>
    if not saved.players.is_empty() {
      <ol class="list">
        for seat in seats_of(round, saved.players) key seat.player {
          <li><Listed round={round} seat={seat} me={overview.me}/></li>
        }
      </ol>
    }
    <p class="enough">{how_many(round, saved)}</p>
    <button class.primary={saved.players.is_empty()} on.click={@is_editing = true}>
      if saved.players.is_empty() { "Make a shortlist" } else { "Edit your shortlist" }
    </button>
  </aside>
  if @is_editing {
    <ShortlistDialog
      overview={overview}
      round={round}
      saved={saved}
      on.close={@is_editing = false}
    />
  }
}

fn seats_of(round: RoundView, players: [Player]) -> List<Seat> {
  players.filter_map(player => round.seats.first_where(seat => seat.player == player))
}

fn is_taken(round: RoundView, seat: Seat) -> Bool { round.match_of(seat.player) is not none }

fn how_many(round: RoundView, saved: Shortlist) -> Text {
  proviso = if round.matches.is_empty() { "" } else { ", not counting any that are taken" }
  "{saved.enough} names are sure to be enough{proviso}."
}

view Listed(round: RoundView, seat: Seat, me: Player) {
  <span class="listed">
    <PlayerName seat={seat} me={me}/>
    if is_taken(round, seat) { " " <span class="badge">"Taken"</span> }
  </span>
}

// The names to tap come before the list that they lengthen, so that they stay under the finger.
view ShortlistDialog(overview: Overview, round: RoundView, saved: Shortlist, on.close) {
  var draft = Draft.of(saved.players)
  live players = @draft.value() else []

  fn toggle(player: Player) {
    @draft.set(
      if @players.has(player) { @players.filter(it => it != player) } else { @players + [player] }
    )
  }

  fn reorder(move: sortable.Move<Player>) {
    var moved = copy @players
    move.apply(edit moved, player => player)
    @draft.set(moved)
  }

  <dialog.Dialog class="editor" aria-label="Shortlist" on.close={on.close()}>
    <h2>"Whom would you face?"</h2>
    <form
      edits={edit @draft}
      key={(overview.id, saved.round)}
      data-never-store=""
      on.submit={
        await Server.shortlists.save(overview.id, saved.round, form)
        on.close()
      }
    >
      <p>"Tap names in order of preference."<br/>{how_many(round, saved)}</p>
      <div class="tiles">
        for seat in round.seats[round.top_half..] key seat.player {
          is_listed = @players.has(seat.player)
          <button
            type="button"
            class="pick"
            aria-label="List {seat.name}"
            aria-pressed={is_listed}
            disabled={is_taken(round, seat) and not is_listed}
            on.click={toggle(seat.player)}
          >
            <Listed round={round} seat={seat} me={overview.me}/>
          </button>
        }
      </div>
      if @players.is_empty() {
        <p class="muted">"With no names, your turn waits for you."</p>
      } else {
        <div class="row">
          <small class="muted">"{@players.size} listed. Drag to reorder."</small>
          <button type="button" class="ghost small end" on.click={@draft.set([])}>
            "Remove all"
          </button>
        </div>
        <Sortable
          items={seats_of(round, @players)}
          id={seat => seat.player}
          name={seat => seat.name}
          label="Order of preference"
          on.move={reorder(value)}
        >
          view row(seat) {
            <Listed round={round} seat={seat} me={overview.me}/>
            <button
              type="button"
              class="ghost icon small"
              aria-label="Remove {seat.name}"
              on.click={toggle(seat.player)}
            >
              <Icon name={icons.x}/>
            </button>
          }
        </Sortable>
      }
      <footer>
        <button type="button" on.click={on.close()}>"Cancel"</button>
        <button class="primary">"Save"</button>
      </footer>
    </form>
  </dialog.Dialog>
}
