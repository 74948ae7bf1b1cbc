// Every match so far, with the latest round first.
import ../../share/overview { Overview }
import ./match_card { MatchCard }

pub view MatchList(overview: Overview) {
  for round in overview.rounds.reversed() key round.name {
    <div class="stack round">
      <hgroup>
        <h2>{round.name}</h2>
        if round.byes > 0 {
          <p class="byes">
            "Through with a bye: {round.seats[..round.byes].map(seat => seat.mention()).join(", ")}"
          </p>
        }
        if round.matches.is_empty() { <p>"Nobody has been chosen yet."</p> }
      </hgroup>
      <div class="tiles">
        for shown in round.matches key shown.fixture.place {
          <MatchCard overview={overview} shown={shown}/>
        }
      </div>
    </div>
  }
}
