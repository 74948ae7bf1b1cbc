// A tournament that hasn't started: who has entered, and how they're ranked.
import calls
import icons { Icon }
import extra/sortable { Sortable }
import widgets/dialog
import ../../share/halves { FieldSize }
import ../../share/overview { Overview, Seat }
import ../../src/choosing
import ../../src/entries
import ./entry_forms { AddGuestForm, AddMembersForm }
import ./player_name { PlayerName }

pub view EntriesPanel(overview: Overview) {
  <div class="columns">
    <div class="wide stack">
      <h2>"Ranking"</h2>
      <p class="muted forecast">{forecast(overview.entrants.size)}</p>
      if overview.entrants.is_empty() {
        <p class="empty">"Nobody has entered yet."</p>
      } else if overview.is_organizer {
        <RankingEditor overview={overview}/>
      } else {
        <ol class="list">
          for seat in overview.entrants key seat.player {
            <li><Entrant seat={seat} overview={overview}/></li>
          }
        </ol>
      }
    </div>
    <aside class="stack">
      if overview.is_organizer { <StartCard overview={overview}/> }
      <OwnEntry overview={overview}/>
      if overview.is_organizer {
        <div class="card stack">
          <h3>"Add entrants"</h3>
          <AddMembersForm overview={overview}/>
          <AddGuestForm id={overview.id}/>
        </div>
      }
    </aside>
  </div>
}

fn forecast(entrants: Int) -> Text {
  size = FieldSize.of(entrants) else return "It takes two entrants to start."
  rounds = halves.round_sizes(size).size.with_noun("round", "rounds")
  byes = halves.bye_count(size)
  if byes == 0 { return "{size} entrants will play {rounds}, with no byes." }
  "{size} entrants will play {rounds}, with {byes.with_noun("bye", "byes")} in the first."
}

view RankingEditor(overview: Overview) {
  // Moves that are still being saved are drawn too, so that a row stays where it was dropped.
  live seats = {
    var moved = copy overview.entrants
    for call in Server.entries.move.pending {
      if call.args.id != overview.id { continue }
      from = moved.find_where(seat => seat.player == call.args.player) else continue
      lifted = moved.remove(from)
      moved.insert(moved.find_where(seat => call.args.next == seat.player) else moved.size, lifted)
    }

    List.filled_by(moved.size, index => Seat { ..moved[index], rank: index + 1 })
  }

  <Sortable
    items={@seats}
    id={seat => seat.player}
    name={seat => seat.name}
    label="Entrants"
    on.move={Server.entries.move(overview.id, value.id, value.before)}
  >
    view row(seat) {
      <Entrant seat={seat} overview={overview}/>
      <button
        class="ghost icon small"
        aria-label="Remove {seat.name}"
        on.click={await Server.entries.withdraw(overview.id, seat.player)}
      >
        <Icon name={icons.x}/>
      </button>
    }
  </Sortable>
  <small class="muted">"Drag the entrants into order, with the strongest at the top."</small>
}

// The badge says what this rank would do in the first round.
view Entrant(seat: Seat, overview: Overview) {
  <div class="entrant">
    <PlayerName seat={seat} me={overview.me}/>
    if seat.player is :guest(_) { " " <small class="muted">"guest"</small> }
    " "
    size = FieldSize.of(overview.entrants.size) else return
    if seat.rank <= halves.bye_count(size) {
      <span class="badge success">"Bye"</span>
    } else if seat.rank < halves.top_half(size) {
      <span class="badge primary">"Chooses"</span>
    } else if seat.rank == halves.top_half(size) {
      <span class="badge primary">"Gets who's left"</span>
    } else {
      <span class="badge">"Underdog"</span>
    }
  </div>
}

view OwnEntry(overview: Overview) {
  live own_seat = overview.entrants.first_where(seat => seat.player == overview.me)

  <div class="card stack">
    if @own_seat is some(seat) {
      <h3>"You're in, ranked #{seat.rank}"</h3>
      <p class="muted">"The ranking can change until the tournament starts."</p>
      <button on.click={await Server.entries.withdraw(overview.id, seat.player)}>"Withdraw"</button>
    } else {
      <h3>"Want to play?"</h3>
      <p class="muted">"You'll start at the bottom, until you've been ranked."</p>
      <button
        class.primary={not overview.is_organizer}
        on.click={await Server.entries.enter(overview.id)}
      >
        "Enter this tournament"
      </button>
    }
  </div>
}

view StartCard(overview: Overview) {
  live decision = calls.deciding_on(overview.entrants.map(seat => seat.player))

  action start() {
    skip if running

    if await dialog.confirm(
      "Start with {overview.entrants.size} entrants?",
      detail: "This closes the entries and fixes the ranking.",
      accept: "Start",
    ) {
      await Server.choosing.start(overview.id, @decision.seen)
    }
  }

  <div class="card stack">
    <h3>"Happy with the ranking?"</h3>
    <button class="primary" disabled={overview.entrants.size < 2} on.click={start()}>
      "Start the tournament"
    </button>
  </div>
}
