// The sentences that tell a match's story.
import ../../share/overview { Fixture, MatchView }

pub fn pair(fixture: Fixture) -> Text { "{fixture.favorite.name} v {fixture.underdog.name}" }

// How the two came to meet.
pub fn origin(shown: MatchView) -> Text {
  (favorite, underdog) = (shown.fixture.favorite.name, shown.fixture.underdog.name)
  if shown.time_ran_out { return "Time ran out, so {favorite} was given {underdog}" }
  if not shown.was_chosen { return "{favorite} was left with {underdog}" }
  organizer = shown.chosen_by_proxy else return "{favorite} chose {underdog}"
  "{organizer} chose {underdog} for {favorite}"
}

// Where the result stands, once there is one.
pub fn news(shown: MatchView) -> Text? {
  fixture = shown.fixture
  reporter = try shown.reporter
  score = if fixture.score.is_empty() { "" } else { " ({fixture.score})" }
  win = "{fixture.seat(try fixture.reported_winner).name} won{score}"
  match fixture.status {
    :unplayed => none
    :reported => "{reporter} reports that {win}."
    :disputed => "{reporter} reported that {win}, and that's disputed."
    :confirmed if fixture.is_upset() => "{win} and took rank #{fixture.favorite.rank}."
    :confirmed => "{win} and kept rank #{fixture.favorite.rank}."
  }
}

pub fn story(shown: MatchView) -> Text {
  opening = if shown.remark.is_empty() {
    "{origin(shown)}."
  } else {
    "{origin(shown)}: “{shown.remark}”"
  }

  if news(shown) is some(ending) { "{opening} {ending}" } else { opening }
}
