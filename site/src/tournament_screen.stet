// One tournament.
import ../../src/tournaments
import ./entries_panel { EntriesPanel }
import ./layout { MemberLayout }
import ./match_list { MatchList }
import ./spotlight { Spotlight }

view TournamentScreen(id: Text) at "/tournaments/{id}" in MemberLayout {
  live overview = await Server.tournaments.overview(id)

  details = @overview.details
  entrants = @overview.entrants.size.with_noun("entrant", "entrants")

  <title>{details.title}</title>
  <header>
    <hgroup>
      <h1>{details.title}</h1>
      <p>"{entrants} · Organized by {@overview.organizer}"</p>
      if not details.description.is_blank() { <p class="description">{details.description}</p> }
    </hgroup>
  </header>
  if @overview.rounds.is_empty() {
    <EntriesPanel overview={@overview}/>
  } else {
    <Spotlight overview={@overview}/>
    <MatchList overview={@overview}/>
  }
}
