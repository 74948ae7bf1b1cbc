// Everyone in a tournament: the survivors by rank, and then the rest by how far they got.
import fields
import extra/data_table { column }
import ../../share/overview { Overview, RoundView, Seat }
import ../../share/players { Player }
import ../../share/tally { Tally }

// `rank` is none for someone who is out.
data Standing { rank: Int?, entered_as: Int, fate: Text, rounds: Int, tally: Tally }

Standing is fields.Fields

pub view StandingsTable(overview: Overview) {
  live columns = [
    column("tally.name", "Player"),
    column("rank", "Rank now"),
    column("entered_as", "Entered as"),
    column("tally.wins", "Wins"),
    column("tally.upsets", "Upsets"),
    column("fate", "Status", sortable: false),
  ]
  live table = data_table.table(standings(overview), row => row.tally.player.key(), @columns)

  <data_table.Table table={@table} label="Standings" cards={false} class="pin-first">
    view cell(row, field) {
      text = @table.cell_text(row, field)
      if row.rank is none {
        <span class="muted" class.named={field is "tally.name" | "fate"}>{text}</span>
      } else if field is "tally.name" | "rank" {
        <b class.named={field == "tally.name"}>{text}</b>
      } else if field == "fate" {
        <span class="badge success">{text}</span>
      } else {
        {text}
      }
    }
  </data_table.Table>
  if @table.page_count > 1 { <data_table.Footer table={@table}/> }
}

fn standings(overview: Overview) -> List<Standing> {
  var tallies = Map<Player, Tally>()
  tally.add_tournament(edit tallies, overview)
  rows = overview.entrants.filter_map(
    entrant => standing(overview, entrant, try tallies.get(entrant.player))
  )
  rows.sorted_by(row => (row.rank is none, row.rank else 0, -row.rounds))
}

fn standing(overview: Overview, entrant: Seat, record: Tally) -> Standing? {
  reached = overview.rounds.filter(round => round.seats.any(seat => seat.player == entrant.player))
  (rank, fate) = try rank_and_fate(try reached.last(), entrant.player)
  Standing { rank, entered_as: entrant.rank, fate, rounds: reached.size, tally: record }
}

// A winner has their new rank as soon as the result is confirmed, though the round may go on.
fn rank_and_fate(round: RoundView, player: Player) -> (Int?, Text)? {
  seat = try round.seats.first_where(it => it.player == player)
  shown = round.match_of(player) else return (seat.rank, "Still in")
  winner = shown.fixture.winner() else return (seat.rank, "Still in")
  if winner.player == player {
    return (shown.fixture.favorite.rank, if round.top_half == 1 { "Champion" } else { "Through" })
  }

  loss = if shown.is_regretted() {
    "Chose {winner.mention()} and lost"
  } else {
    "Lost to {winner.mention()}"
  }

  (none, "{loss} in the {round.name.lower_ascii()}")
}
