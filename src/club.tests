// A club and its tournament, for scenes to play in. A method's name says what it does:
// - One that ends in `_call` only builds a call, from what the organizer sees now. A scene can send
//   that as anyone, and as late as it likes.
// - A verb, such as `choose`, sends its calls. They're the organizer's, unless it takes a member.
// - A noun, such as `pairs` or `shortlist_of`, only reads.
//
// An `index` picks one of the current round's matches, and `names` are separated by spaces.
import calls { Edit, ExportCall, Seen }
import tasks
import test_tabs { BrowserTab }
import time
import server/scenarios { Call, Reply, TestClient }
import ../share/overview { Details, Fixture, Overview, Status }
import ../share/players { Player }
import ../share/results { Side }
import ../share/tally { Tally }
import ../share/time_limits { TimeLimit }
import ./account { joined }
import ./choosing
import ./corrections
import ./entries
import ./records
import ./reporting
import ./shortlists
import ./timeline
import ./tournaments

pub data Cup { id: Text, organizer: TestClient }

// Olga creates a tournament, and doesn't enter it.
pub fn Cup.new() -> Cup { create_cup(joined("Olga"), "Spring Cup") }

pub fn create_cup(organizer: TestClient, title: Str) -> Cup {
  Cup { id: organizer.send(create_call(title)), organizer }
}

// ## Tournaments to begin a scene with

// Ann meets Hal in a final.
pub fn ann_v_hal() -> (Cup, TestClient, TestClient) {
  cup = Cup()
  (ann, hal) = (cup.enter("Ann"), cup.enter("Hal"))
  cup.start()
  (cup, ann, hal)
}

// Olga, the organizer, meets Ann in a final.
pub fn olga_v_ann() -> (Cup, TestClient) {
  (cup, ann) = (Cup(), joined("Ann"))
  cup.add_members("Olga Ann")
  cup.start()
  (cup, ann)
}

// Ann plays Di in match 0, and two guests play in match 1.
pub fn semifinals() -> (Cup, TestClient, TestClient) {
  cup = Cup()
  ann = cup.enter("Ann")
  cup.add_guests("Bo Cy")
  di = cup.enter("Di")
  cup.start()
  cup.choose("Di")
  (cup, ann, di)
}

// The first `count` of `enter_members` have started, and nobody has chosen yet.
pub fn started_cup(count: Int = 8) -> (Cup, Map<Text, TestClient>) {
  cup = Cup()
  members = cup.enter_members(count)
  cup.start()
  (cup, members)
}

// The matches are Ann v Hal, Bo v Gil, Cy v Flo and Di v Ed.
pub fn quarterfinals() -> (Cup, Map<Text, TestClient>) {
  (cup, members) = started_cup()
  cup.choose("Hal Gil Flo")
  (cup, members)
}

// Eight members start at 10:00, with 60 minutes a turn.
pub fn timed_cup() -> (Cup, Map<Text, TestClient>) {
  cup = Cup()
  members = cup.enter_members()
  cup.set_limit(60)
  wait_until("10:00")
  cup.start()
  (cup, members)
}

// ## Building a call

pub fn create_call(title: Str = "Cup") -> ExportCall<Text> {
  Server.tournaments.create(Details { title, description: "" })
}

pub fn Cup.start_call(self) -> ExportCall<()> {
  Server.choosing.start(@id, Seen.of(@overview().entrants.map(seat => seat.player)))
}

pub fn Cup.delete_call(self) -> ExportCall<()> {
  Server.tournaments.delete(@id, Seen.of(@overview().revision))
}

pub fn Cup.handover_call(self, name: Str) -> ExportCall<()> {
  Server.tournaments.hand_over(@id, @member_id(name))
}

pub fn Cup.limit_call(self, minutes: TimeLimit?) -> ExportCall<TimeLimit?> {
  Server.choosing.set_time_limit(@id, Edit.of(@overview().time_limit, minutes))
}

// Gives `name` to the player whose turn it is now.
pub fn Cup.choice_call(self, name: Str, remark: Str = "") -> ExportCall<()> {
  turn = @overview().turn else panic("it's nobody's turn")
  Server.choosing.choose(@id, Seen.of(turn), @player(name), remark)
}

// Replaces the member's shortlist for the current round, or removes it if `names` is "".
pub fn Cup.shortlist_call(self, member: TestClient, names: Str) -> ExportCall<List<Player>> {
  saved = member.send(Server.shortlists.own(@id))?.players else []
  players = names.words().list().map(name => @player(name))
  Server.shortlists.save(@id, @overview().rounds.size - 1, Edit.of(saved, players))
}

pub fn Cup.take_back_call(self, index: Int) -> ExportCall<()> {
  Server.corrections.take_back_choice(@id, Seen.of(@fixture(index)))
}

pub fn Cup.report_call(self, index: Int, winner: Side, score: Str = "") -> ExportCall<()> {
  Server.reporting.report(@id, Seen.of(@fixture(index)), winner, score)
}

pub fn Cup.confirm_call(self, index: Int) -> ExportCall<()> {
  Server.reporting.confirm(@id, Seen.of(@fixture(index)))
}

// Confirms the organizer's list, as it is now.
pub fn Cup.confirm_listed_call(self) -> ExportCall<Int> {
  Server.reporting.confirm_listed(@id, Seen.of(@overview().to_confirm))
}

pub fn Cup.dispute_call(self, index: Int) -> ExportCall<()> {
  Server.reporting.dispute(@id, Seen.of(@fixture(index)))
}

pub fn Cup.clear_call(self, index: Int) -> ExportCall<()> {
  Server.corrections.clear_result(@id, Seen.of(@fixture(index)))
}

// ## Sending calls

// Has someone join the club and enter themselves.
pub fn Cup.enter(self, name: Str) -> TestClient {
  member = joined(name)
  member.send(Server.entries.enter(@id))
  member
}

// The members Ann, Bo, Cy, Di, Ed, Flo, Gil and Hal enter in that order, or the first `count` do.
pub fn Cup.enter_members(self, count: Int = 8) -> Map<Text, TestClient> {
  names = "Ann Bo Cy Di Ed Flo Gil Hal".split(' ').list()
  Map.of(names[..count], name => (Text(name), @enter(name)))
}

pub fn Cup.add_guests(self, names: Str) {
  for name in names.split(' ') { @organizer.send(Server.entries.add_guest(@id, name)) }
}

// The organizer enters people who have already joined.
pub fn Cup.add_members(self, names: Str) {
  ids = names.split(' ').list().map(name => @member_id(name))
  @organizer.send(Server.entries.add_members(@id, ids))
}

pub fn Cup.start(self) { @organizer.send(@start_call()) }

pub fn Cup.set_limit(self, minutes: TimeLimit?) { _ = @organizer.send(@limit_call(minutes)) }

// The organizer makes the next choices.
pub fn Cup.choose(self, names: Str) {
  for name in names.split(' ') { @organizer.send(@choice_call(name)) }
}

pub fn Cup.save_shortlist(self, member: TestClient, names: Str) {
  _ = member.send(@shortlist_call(member, names))
}

pub fn Cup.take_back(self, index: Int) { @organizer.send(@take_back_call(index)) }

pub fn Cup.record(self, index: Int, winner: Side, score: Str = "") {
  @organizer.send(@report_call(index, winner, score))
}

pub fn rename(member: TestClient, name: Str) {
  _ = member.send(Server.account.rename(Edit.of(member.send(Server.account.my_name()), name)))
}

pub fn Cup.open_as(self, member: TestClient) -> BrowserTab { member.open_tab("/tournaments/{@id}") }

// Sends a call that should be refused and change nothing, and returns the reason that's given.
pub fn Cup.send_refused<T: Owned>(self, member: TestClient, call: ExportCall<T>) -> Text {
  before = (@overview(), @deeds())
  _ = member.send(call) catch refused {
    expect refused.kind is :forbidden | :invalid
    expect (@overview(), @deeds()) == before
    return refused.message
  }

  "It was accepted."
}

// Sends these at once, and returns their replies. The test is run again for each order that's
// tried.
pub fn race(attempts: [Call]) -> List<Reply> {
  simulate(only: [], () => tasks.map_index(attempts.size, index => attempts[index].send()))
}

pub const not_yours_to_clear =
  "In your own match, you can only clear a confirmed win, or what you reported against a guest."

// ## Reading

pub fn Cup.overview(self) -> Overview { @organizer.send(Server.tournaments.overview(@id)) }

pub fn Cup.member_id(self, name: Str) -> Text {
  members = @organizer.send(Server.account.members())
  members.first_where(member => member.name == name)?.id else panic("they haven't joined")
}

pub fn Cup.player(self, name: Str) -> Player {
  @overview().entrants.first_where(seat => seat.name == name)?.player
    else panic("they haven't entered")
}

pub fn Cup.chooser(self) -> Text? { @overview().chooser()?.name }

// The deadline's hour and minute, as in "11:00".
pub fn Cup.deadline(self) -> Text? {
  Text("{time.time_of_day(try @overview().deadline)}".first_bytes(5))
}

pub fn Cup.shortlist_of(self, member: TestClient) -> Text? {
  (own, entrants) = (try member.send(Server.shortlists.own(@id)), @overview().entrants)
  own.players.filter_map(player => entrants.first_where(it => it.player == player)?.name).join(" ")
}

// The current round's matches.
pub fn Cup.pairs(self) -> List<Text> {
  matches = @overview().rounds.last()?.matches else return []
  matches.map(it => "{it.fixture.favorite.name} v {it.fixture.underdog.name}")
}

pub fn Cup.fixture(self, index: Int) -> Fixture {
  rounds = @overview().rounds
  rounds[rounds.size - 1].matches[index].fixture
}

pub fn Cup.statuses(self, round: Int = 0) -> List<Status> {
  @overview().rounds[round].matches.map(it => it.fixture.status)
}

// The timeline's latest page, with the oldest entry first.
pub fn Cup.deeds(self) -> List<Text> {
  latest = @organizer.send(Server.timeline.page(@id, none))
  latest.entries.reversed().map(entry => "{entry.actor} {entry.deed}")
}

pub fn Cup.titles_of(self, name: Str) -> Int {
  @organizer.send(Server.records.list()).filter(row => row.name == name).sum(row => row.titles)
}

pub fn Cup.tally_of(self, name: Str) -> Tally {
  @organizer.send(Server.records.list()).first_where(row => row.name == name)
    else panic("they haven't played")
}

// What the member's first screen asks of them in the newest tournament.
pub fn to_do_of(member: TestClient) -> Text? { member.send(Server.tournaments.list())[0].to_do }

// Each mail that `step` leads to, as in "ann: Make a shortlist".
pub fn mail_from(step: fn()) -> List<Text> {
  since = scenarios.checkpoint()
  step()
  wait_a_moment()
  since.outgoing_calls("MAIL")
    .map(it => "{it.header("to").cut('@').0}: {it.header("subject")}")
    .sorted()
}

// ## Time and the server

pub fn now() -> Moment {
  Moment.checked_from_ms(scenarios.checkpoint().at) else panic("a scene has a date")
}

// Waits until a time today, such as "11:00".
pub fn wait_until(time_of_day: Str) {
  then = time.date(now()).at(time.TimeOfDay.parse(time_of_day) else panic("that isn't a time"))
  scenarios.wait(then - now())
}

// Gives the server a few seconds for whatever it does by itself.
pub fn wait_a_moment() { scenarios.wait(3s) }

pub fn restart() {
  scenarios.kill()
  scenarios.start([])
}
