// A tournament as the page is given it, with names filled in and the user's permissions worked out.
import ./direction { isolated }
import ./players { Player }
import ./results { Place, Side, bracketed }
import ./time_limits { TimeLimit }

pub type Title = Text
  where not it.is_blank() and it.char_count() <= 80, "Enter a name of up to 80 characters."

pub type Description = Text where it.char_count() <= 500, "Keep this to 500 characters."

pub data Details { title: Title, description: Description }

// A player, and the rank that they hold at some point in the tournament.
pub data Seat { player: Player, name: Text, rank: Int }

// Their name, to go among other words.
pub fn Seat.mention(self) -> Text { isolated(@name) }

pub data Turn { round: Int, chooser: Player }

pub type Status = unplayed | reported | disputed | confirmed

// All that a decision about a match depends on. The page sends this back with the decision.
pub data Fixture {
  place: Place,
  favorite: Seat,
  underdog: Seat,
  status: Status,
  reported_winner: Side?,
  score: Text,
}

pub fn Fixture.seat(self, side: Side) -> read Seat {
  if side is :favorite { @favorite } else { @underdog }
}

// Nobody has won until the result is confirmed.
pub fn Fixture.winner(self) -> Seat? {
  if @status is :confirmed { @seat(try @reported_winner) } else { none }
}

pub fn Fixture.loser(self) -> Seat? { @opponent_of((try @winner()).player) }

pub fn Fixture.is_upset(self) -> Bool { @winner() == @underdog }

pub fn Fixture.has(self, player: Player) -> Bool {
  @favorite.player == player or @underdog.player == player
}

pub fn Fixture.opponent_of(self, player: Player) -> read Seat {
  if @favorite.player == player { @underdog } else { @favorite }
}

// As in "Ann beat Hal (3-1)".
pub fn Fixture.describe_win(self, side: Side, score: Str) -> Text {
  winner = @seat(side)
  "{winner.mention()} beat {@opponent_of(winner.player).mention()}{bracketed(score)}"
}

// A line of the organizer's list of results to confirm. Each new report has a new `revision`.
pub data ReportedResult { fixture: Fixture, reporter: Text, revision: Int }

// What someone is to a match.
pub type Part = spectator | player | referee

// `chosen_by_proxy` names the organizer if they chose on a member's behalf. `may_answer` is whether
// the user may confirm or dispute the report. If `time_ran_out`, nobody counts as chosen.
pub data MatchView {
  fixture: Fixture,
  was_chosen: Bool,
  time_ran_out: Bool,
  chosen_by_proxy: Text?,
  remark: Text,
  reporter: Text?,
  is_organizer_against_member: Bool,
  my_part: Part,
  may_answer: Bool,
  may_take_back: Bool,
  may_clear: Bool,
}

// Whether the user has to confirm or dispute their opponent's report before making their own.
pub fn MatchView.must_answer(self) -> Bool {
  @may_answer and @my_part is :player and @fixture.status is :reported
}

// Only someone who had a choice can regret it.
pub fn MatchView.is_regretted(self) -> Bool { @was_chosen and @fixture.is_upset() }

// `seats` has everyone in the round by rank, beginning with those who have `byes`.
pub data RoundView {
  name: Text,
  seats: List<Seat>,
  byes: Int,
  top_half: Int,
  matches: List<MatchView>,
}

pub fn RoundView.match_of(self, player: Player) -> read MatchView? {
  @matches.first_where(it => it.fixture.has(player))
}

// Those in the bottom half who haven't been chosen yet.
pub fn RoundView.available(self) -> List<Seat> {
  @seats[@top_half..].filter(seat => @match_of(seat.player) is none)
}

pub fn RoundView.unconfirmed(self) -> List<MatchView> {
  @matches.filter(it => it.fixture.status is not :confirmed)
}

// `rounds` is empty until the tournament starts. The `champion` has the rank that they entered
// with. The `revision` goes up with every change. `to_confirm` is empty for all but the organizer.
pub data Overview {
  id: Text,
  revision: Int,
  details: Details,
  organizer: Text,
  me: Player,
  is_organizer: Bool,
  may_hand_over: Bool,
  may_delete: Bool,
  may_reopen_entries: Bool,
  entrants: List<Seat>,
  rounds: List<RoundView>,
  time_limit: TimeLimit?,
  turn: Turn?,
  deadline: Moment?,
  may_choose: Bool,
  may_remark: Bool,
  to_confirm: List<ReportedResult>,
  champion: Seat?,
}

pub fn Overview.matches_of(self, player: Player) -> List<MatchView> {
  @rounds.flat_map(round => round.matches.filter(it => it.fixture.has(player)))
}

pub fn Overview.chooser(self) -> Seat? {
  turn = try @turn
  @rounds[turn.round].seats.first_where(seat => seat.player == turn.chooser)
}
