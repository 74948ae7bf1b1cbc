// One tournament.
import ../../src/tournaments
import ./choosing_panel { ChoosingPanel }
import ./entries_panel { EntriesPanel }
import ./layout { MemberLayout }

view TournamentScreen(id: Text) at "/tournaments/{id}" in MemberLayout {
  live overview = await Server.tournaments.overview(id)

  <title>{@overview.details.title}</title>
  <header>
    <hgroup>
      <h1>{@overview.details.title}</h1>
      <p>
        "{@overview.entrants.size.with_noun("entrant", "entrants")} · Organized by {@overview.organizer}"
      </p>
      if not @overview.details.description.is_blank() {
        <p class="description">{@overview.details.description}</p>
      }
    </hgroup>
  </header>
  if @overview.rounds.is_empty() { <EntriesPanel overview={@overview}/> }
  if @overview.turn is some(turn) {
    <ChoosingPanel key={turn} overview={@overview} turn={turn}/>
  }
}
