// What's happening now in a tournament that has started, and the user's own match beside it.
import icons { Icon }
import ../../share/overview { Overview, RoundView, Seat }
import ../../src/shortlists
import ./choosing_panel { ChoosingPanel }
import ./confirm_reported { RoundProgress }
import ./match_card { MatchCard }
import ./shortlist_card { ShortlistCard }
import ./wording

pub view Spotlight(overview: Overview, on.open_list) {
  live shortlist = Server.shortlists.own(overview.id)

  round = overview.rounds.last() else return

  <div class="now">
    if overview.champion is some(champion) {
      <ChampionPanel overview={overview} champion={champion}/>
    } else if overview.turn is some(turn) {
      <ChoosingPanel key={turn} overview={overview} turn={turn} on.open_list={on.open_list()}/>
    } else {
      <ProgressPanel overview={overview} round={round} on.open_list={on.open_list()}/>
    }
    if @shortlist is some(some(saved)) { <ShortlistCard overview={overview} saved={saved}/> }
    if overview.champion is none and round.match_of(overview.me) is some(own) {
      <aside class="own-match">
        <h2 class="eyebrow">"Your match"</h2>
        <MatchCard key={own.fixture.place} overview={overview} shown={own}/>
      </aside>
    }
  </div>
}

const most_awaited = 4

view ProgressPanel(overview: Overview, round: RoundView, on.open_list) {
  awaited = round.unconfirmed()
  confirmed = round.matches.size - awaited.size

  <div class="spotlight dark">
    <RoundProgress overview={overview} on.open_list={on.open_list()}>
      <hgroup>
        <p class="eyebrow">"{round.name} · In play"</p>
        <h2>"{confirmed} of {round.matches.size.with_noun("result", "results")} confirmed"</h2>
        if awaited.size <= most_awaited {
          <p>"Waiting for {awaited.map(it => wording.pair(it.fixture)).join(", ")}."</p>
        }
      </hgroup>
    </RoundProgress>
    <div class="pips" aria-hidden="true">
      for index in 0..round.matches.size { <span class.done={index < confirmed}></span> }
    </div>
    if awaited.any(it => it.my_part is :referee) {
      <a href="/tournaments/{overview.id}?show=matches">"Record results"</a>
    }
  </div>
}

view ChampionPanel(overview: Overview, champion: Seat) {
  beaten = overview.matches_of(champion.player)
    .map(it => it.fixture.opponent_of(champion.player).mention())

  <div class="spotlight dark champion">
    <Icon name={icons.trophy} class="trophy"/>
    <hgroup>
      <p class="eyebrow">"Champion"</p>
      <h2>{champion.name}</h2>
      <p>"Entered as #{champion.rank}, and beat {beaten.join(", then ")}."</p>
    </hgroup>
  </div>
}
