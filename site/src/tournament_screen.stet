// One tournament.
import widgets/tabs
import ../../share/direction { isolated }
import ../../share/overview { ReportedResult }
import ../../share/time_limits
import ../../src/tournaments
import ./confirm_reported { ConfirmReportedDialog }
import ./diagram { Diagram }
import ./entries_panel { EntriesPanel }
import ./layout { MemberLayout }
import ./match_list { MatchList }
import ./organizer_menu { OrganizerMenu }
import ./spotlight { Spotlight }
import ./standings_table { StandingsTable }
import ./timeline_list { TimelineList }

table Section | label: Str {
  diagram     | "Diagram"
  matches     | "Matches"
  standings   | "Standings"
  timeline    | "Timeline"
}

view TournamentScreen(
  id: Text,
  edit show: Section = :diagram,
) at "/tournaments/{id}" in MemberLayout {
  live overview = await Server.tournaments.overview(id)

  // This is kept here so that it stays as it was opened, whatever becomes of the round.
  var open_list: List<ReportedResult>? = none

  details = @overview.details
  entrants = @overview.entrants.size.with_noun("entrant", "entrants")

  alert = if @overview.turn?.chooser == @overview.me { "Your turn! " } else { "" }

  <title>"{alert}{isolated(details.title)}"</title>
  <header>
    <hgroup>
      <h1>{details.title}</h1>
      <p>"{entrants} · Organized by {isolated(@overview.organizer)}"</p>
      if @overview.time_limit is some(limit) {
        <p>"Time limit: {time_limits.in_words(limit)} a turn"</p>
      }
      if not details.description.is_blank() { <p class="description">{details.description}</p> }
    </hgroup>
    if @overview.may_hand_over { <OrganizerMenu overview={@overview}/> }
  </header>
  if @overview.rounds.is_empty() {
    <EntriesPanel overview={@overview}/>
    <div class="stack"><h2>"Timeline"</h2><TimelineList id={id}/></div>
  } else {
    <Spotlight overview={@overview} on.open_list={@open_list = @overview.to_confirm}/>
    <tabs.Tabs
      id="sections"
      aria-label="Sections"
      items={Section.all}
      selected={@show}
      on.select={@show = value}
    >
      view label(section) { {section.label} }
    </tabs.Tabs>
    <tabs.Panel id="sections" class="stack">
      match @show {
        :diagram => <Diagram overview={@overview}/>
        :matches => <MatchList overview={@overview}/>
        :standings => <StandingsTable overview={@overview}/>
        :timeline => <TimelineList id={id}/>
      }
    </tabs.Panel>
  }
  if @open_list is some(listed) {
    <ConfirmReportedDialog id={id} listed={listed} on.close={@open_list = none}/>
  }
}
