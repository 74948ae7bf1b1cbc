// The sentences that tell a match's story.
import ../../share/overview { Fixture, MatchView }

pub fn pair(fixture: Fixture) -> Text { "{fixture.favorite.name} v {fixture.underdog.name}" }

// How the two came to meet.
pub fn origin(shown: MatchView) -> Text {
  (favorite, underdog) = (shown.fixture.favorite.name, shown.fixture.underdog.name)
  if shown.time_ran_out { return "Time ran out, so {favorite} was given {underdog}" }
  if not shown.was_chosen { return "{favorite} was left with {underdog}" }
  organizer = shown.chosen_by_proxy else return "{favorite} chose {underdog}"
  "{organizer} chose {underdog} for {favorite}"
}

// Where the result stands, once there is one.
pub fn news(shown: MatchView) -> Text? {
  fixture = shown.fixture
  reporter = try shown.reporter
  win = "{fixture.seat(try fixture.reported_winner).name} won{bracketed_score(fixture)}"
  match fixture.status {
    :unplayed => none
    :reported => "{reporter} reports that {win}."
    :disputed => "{reporter} reported that {win}, and that's disputed."
    :confirmed if fixture.is_upset() => "{win} and took rank #{fixture.favorite.rank}."
    :confirmed => "{win} and kept rank #{fixture.favorite.rank}."
  }
}

// As in "Ann beat Hal (3-1)".
pub fn reported_win(fixture: Fixture) -> Text {
  winner = fixture.seat(fixture.reported_winner else panic("only a reported result is listed"))
  "{winner.name} beat {fixture.opponent_of(winner.player).name}{bracketed_score(fixture)}"
}

fn bracketed_score(fixture: Fixture) -> Text {
  if fixture.score.is_empty() { "" } else { " ({fixture.score})" }
}

pub fn story(shown: MatchView) -> Text {
  opening = if shown.remark.is_empty() {
    "{origin(shown)}."
  } else {
    "{origin(shown)}: “{shown.remark}”"
  }

  if news(shown) is some(ending) { "{opening} {ending}" } else { opening }
}
