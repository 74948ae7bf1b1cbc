// The sentences that tell a match's story.
import ../../share/direction { isolated }
import ../../share/overview { Fixture, MatchView }
import ../../share/results { bracketed }

pub fn pair(fixture: Fixture) -> Text {
  "{fixture.favorite.mention()} v {fixture.underdog.mention()}"
}

// How the two came to meet.
pub fn origin(shown: MatchView) -> Text {
  (favorite, underdog) = (shown.fixture.favorite.mention(), shown.fixture.underdog.mention())
  if shown.time_ran_out { return "Time ran out, so {favorite} was given {underdog}" }
  if not shown.was_chosen { return "{favorite} was left with {underdog}" }
  organizer = shown.chosen_by_proxy else return "{favorite} chose {underdog}"
  "{isolated(organizer)} chose {underdog} for {favorite}"
}

// Where the result stands, once there is one.
pub fn news(shown: MatchView) -> Text? {
  fixture = shown.fixture
  reporter = isolated(try shown.reporter)
  win = "{fixture.seat(try fixture.reported_winner).mention()} won{bracketed(fixture.score)}"
  match fixture.status {
    :unplayed => none
    :reported => "{reporter} reports that {win}."
    :disputed => "{reporter} reported that {win}, and that's disputed."
    :confirmed if fixture.is_upset() => "{win} and took rank #{fixture.favorite.rank}."
    :confirmed => "{win} and kept rank #{fixture.favorite.rank}."
  }
}

pub fn reported_win(fixture: Fixture) -> Text {
  winner = fixture.reported_winner else panic("only a reported result is listed")
  fixture.describe_win(winner, fixture.score)
}

pub fn story(shown: MatchView) -> Text {
  opening = if shown.remark.is_empty() {
    "{origin(shown)}."
  } else {
    "{origin(shown)}: “{isolated(shown.remark)}”"
  }

  if news(shown) is some(ending) { "{opening} {ending}" } else { opening }
}
