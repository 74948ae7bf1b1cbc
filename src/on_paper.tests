// The saved rules would all hold on a server that refused everything. So here everyone tries calls
// at random, and the server has to accept and refuse just what a model of NOTES.md does.
import calls { ExportCall, Seen }
import random
import server/scenarios { TestClient }
import ../share/overview { Overview, Status }
import ../share/results { Place, Side }
import ./account { joined }
import ./club { Cup, restart, wait_a_moment }
import ./corrections
import ./entries
import ./main { play }
import ./people { invited }
import ./reporting
import ./tournaments

type Act = report(Side) | confirm | dispute | clear | take_back

const acts: [Act] = [:report(:favorite), :report(:underdog), :confirm, :dispute, :clear, :take_back]
const guests: [Str] = ["Gus", "Hal", "Ida"]
const admins: [Str] = ["Ada", "Abe"]

// ## The model

data Game {
  favorite: Text,
  underdog: Text,
  was_chosen: Bool,
  time_ran_out: Bool = false,
  status: Status = :unplayed,
  winner: Side? = none,
  reporter: Text? = none,
}

fn Game.has(self, who: Str) -> Bool { who == @favorite or who == @underdog }
fn Game.took_a_turn(self) -> Bool { @was_chosen or @time_ran_out }
fn Game.has_guest(self) -> Bool { guests.has(@favorite) or guests.has(@underdog) }
fn Game.is_word_of(self, who: Str) -> Bool { @has_guest() and @reporter == who }

fn Game.victor(self) -> Text? {
  if @status is not :confirmed { return none }
  if @winner == :favorite { @favorite } else { @underdog }
}

data Sheet { field: List<Text>, games: List<Game> = [] }

fn Sheet.places(self) -> Int {
  [1, 2, 4, 8].filter(places => places < @field.size).max() else 0
}

fn Sheet.byes(self) -> Int { 2 * @places() - @field.size }
fn Sheet.chooser(self) -> Text { @field[@byes() + @games.size] }

fn Sheet.pool(self) -> List<Text> {
  @field[@places()..].filter(name => @games.all(game => game.underdog != name))
}

fn Sheet.pair_last(edit self) {
  [underdog] = @pool() else return
  @games.push(Game { favorite: @chooser(), underdog, was_chosen: false })
}

// Each method that takes a step returns whether it was allowed.
data Paper {
  organizer: Text = "Olga",
  sheets: List<Sheet> = [],
  shortlists: Map<(Int, Text), List<Text>> = Map(),  // By round and owner.
  hours_allowed: Int? = none,
  hours_used: Int = 0,
  is_given_back: Bool = false,
  open_list: List<Place> = [],  // A match is struck off as soon as anything happens to it.
}

fn Paper.hand_over(edit self, who: Str, heir: Str) -> Bool {
  if who != @organizer and not admins.has(who) { return false }
  @organizer = heir
  true
}

fn Paper.may_delete(self, who: Str) -> Bool {
  own = @sheets.flat_map(sheet => sheet.games).filter(it => it.has(who))
  who == @organizer and own.all(game => match game.status {
    :unplayed => true
    :reported | :disputed => game.has_guest()
    :confirmed => game.victor() == who or game.is_word_of(who)
  })
}

fn Paper.open_round(edit self, field: [Text]) {
  var sheet = Sheet { field }
  sheet.pair_last()
  @sheets.push(sheet)
  @begin_turn()
}

fn Paper.round(self) -> Int { @sheets.size - 1 }

fn Paper.begin_turn(edit self) {
  @hours_used = 0
  @is_given_back = false
  sheet = @sheets[@round()]
  if sheet.pool().is_empty() { return }
  listed = @shortlists.get((@round(), sheet.chooser())) else return
  underdog = copy listed.first_where(name => sheet.pool().has(name)) else return
  @pair(underdog, time_ran_out: false)
}

fn Paper.pair(edit self, underdog: Str, time_ran_out: Bool) {
  edit sheet = @sheets[@sheets.size - 1]
  sheet.games.push(Game {
    favorite: sheet.chooser(),
    underdog,
    was_chosen: not time_ran_out,
    time_ran_out,
  })

  sheet.pair_last()
  @begin_turn()
}

fn Paper.shortlist(edit self, who: Str, names: [Text]) -> Bool {
  sheet = @sheets[@round()]
  position = sheet.field.find(who) else return false
  is_to_come = sheet.byes() + sheet.games.size < position < sheet.places() - 1
  is_fair = names.all(
    name => sheet.field[sheet.places()..].has(name) and names.count(it => it == name) == 1
  )
  if is_to_come and is_fair { @shortlists[(@round(), who)] = names }
  is_to_come and is_fair
}

fn Paper.set_limit(edit self, who: Str, hours: Int?) -> Bool {
  if who != @organizer { return false }
  if hours != @hours_allowed { @hours_used = 0 }
  @hours_allowed = hours
  true
}

fn Paper.hours_left(self) -> Int? {
  if @is_given_back or @sheets[@round()].pool().is_empty() { return none }
  (try @hours_allowed) - @hours_used
}

fn Paper.pass_an_hour(edit self) {
  @hours_used += 1
  if @hours_left() == 0 {
    @pair(@sheets[@round()].pool().reversed()[0], time_ran_out: true)
  }
}

fn Paper.choose(edit self, who: Str, underdog: Str) -> Bool {
  sheet = @sheets[@round()]
  if not sheet.pool().has(underdog) or (who != @organizer and who != sheet.chooser()) {
    return false
  }

  @pair(underdog, time_ran_out: false)
  true
}

fn Paper.act(edit self, who: Str, place: Place, act: Act) -> Bool {
  game = @sheets[place.round].games[place.index]
  (plays, organizes) = (game.has(who), who == @organizer)
  stands_in = admins.has(who) and not plays and game.has(@organizer)
  referees = stands_in or (organizes and (not plays or game.has_guest()))
  has_say = (plays or referees) and game.status is not :confirmed
  may_answer = has_say and game.status is not :unplayed and (referees or game.reporter != who)
  match act {
    :report(winner) => {
      waiting: Status = if game.status is :disputed { :disputed } else { :reported }
      status: Status = if referees { :confirmed } else { waiting }
      must_answer = not referees and game.status is :reported and game.reporter != who
      has_say and not must_answer and @record(place, Game { ..game, status, winner, reporter: who })
    }
    :confirm => may_answer and @record(place, Game { ..game, status: :confirmed })
    :dispute => may_answer and @record(place, Game { ..game, status: :disputed })
    :clear => {
      may_clear = not plays or game.victor() == who or game.is_word_of(who)
      (stands_in or (organizes and may_clear)) and @clear(place)
    }
    :take_back => who == @organizer and game.took_a_turn() and @take_back(place)
  }
}

fn Paper.record(edit self, place: Place, game: Game) -> Bool {
  @sheets[place.round].games[place.index] = game
  @open_list.retain(listed => listed != place)
  sheet = @sheets[place.round]
  is_over = sheet.pool().is_empty() and sheet.games.all(it => it.status is :confirmed)
  if is_over and sheet.field.size > 2 {
    winners = sheet.games.map(it => if it.winner == :favorite { it.favorite } else { it.underdog })
    @open_round(sheet.field[..sheet.byes()] + winners)
  }

  true
}

fn Paper.list_for(self, who: Str) -> List<Place> {
  var places = List<Place>()
  for index, game in @sheets[@round()].games {
    is_own_report = game.has(who) and game.reporter == who and not game.has_guest()
    if who == @organizer and game.status is :reported and not is_own_report {
      places.push(Place { round: @round(), index })
    }
  }

  places
}

// Returns how many it confirmed, or none if it's refused.
fn Paper.confirm_list(edit self, who: Str) -> Int? {
  if who != @organizer { return none }
  places = @list_for(who).filter(place => @open_list.has(place))
  for place in places { expect @act(who, place, :confirm) }
  places.size
}

fn Paper.clear(edit self, place: Place) -> Bool {
  if @sheets[place.round].games[place.index].status is :unplayed { return false }
  later = @sheets[place.round + 1..].flat_map(sheet => sheet.games)
  if later.any(game => game.took_a_turn() or game.status is not :unplayed) { return false }
  @sheets.truncate(place.round + 1)
  @shortlists.retain((key, _) => key.0 <= place.round)
  game = @sheets[place.round].games[place.index]
  @record(place, Game { ..game, status: :unplayed, winner: none, reporter: none })
}

fn Paper.take_back(edit self, place: Place) -> Bool {
  undone = @sheets[place.round].games[place.index..]
  if undone.any(game => game.status is not :unplayed) { return false }
  if undone.count(game => game.took_a_turn()) > 1 { return false }
  @sheets[place.round].games.truncate(place.index)
  @is_given_back = true
  true
}

// ## The server

fn as_sheets(shown: Overview) -> List<Sheet> {
  shown.rounds.map(round => Sheet {
    field: round.seats.map(seat => seat.name),
    games: round.matches.map(it => Game {
      favorite: it.fixture.favorite.name,
      underdog: it.fixture.underdog.name,
      was_chosen: it.was_chosen,
      time_ran_out: it.time_ran_out,
      status: it.fixture.status,
      winner: it.fixture.reported_winner,
      reporter: it.reporter,
    }),
  })
}

fn call_for(shown: Overview, place: Place, act: Act) -> ExportCall<()> {
  seen = Seen.of(shown.rounds[place.round].matches[place.index].fixture)
  match act {
    :report(winner) => Server.reporting.report(shown.id, seen, winner, "")
    :confirm => Server.reporting.confirm(shown.id, seen)
    :dispute => Server.reporting.dispute(shown.id, seen)
    :clear => Server.corrections.clear_result(shown.id, seen)
    :take_back => Server.corrections.take_back_choice(shown.id, seen)
  }
}

// A refusal has to be the mutation's own, and not a broken rule or a panic.
fn is_accepted<T: Owned>(client: TestClient, call: ExportCall<T>) -> Bool {
  _ = client.send(call) catch refusal {
    expect refusal.kind is :forbidden | :invalid
    return false
  }

  true
}

test "the server accepts every fair step and no other, and saves what was asked" with scenarios {
  set_time_limit(3m)
  (size, seed) = (each(2..=7), each(0..4))
  play(() => {
    var rng = random.new(u64(10 * size + seed)), paper = Paper {}
    cup = Cup()
    var clients = Map.of(admins, name => (Text(name), invited(name, :admin).0))
    clients["Sam"] = invited("Sam", :staff).0
    clients["Ann"] = joined("Ann")
    clients["Olga"] = cup.organizer
    var field = clients.keys() + guests.map(name => Text(name))
    rng.shuffle(edit field)
    field.truncate(size)
    for name in field {
      if guests.has(name) {
        cup.add_guests(name)
      } else {
        clients[name].send(Server.entries.enter(cup.id))
      }
    }

    cup.start()
    paper.open_round(field)
    var shown = cup.overview(), steps = 0
    while steps < 200 or shown.champion is none {
      who = clients.keys()[rng.below(clients.size)]
      round = max(rng.below(shown.rounds.size), rng.below(shown.rounds.size))
      matches = shown.rounds[round].matches.size
      offered = clients[who].send(Server.tournaments.overview(cup.id))
      expect offered.may_delete == paper.may_delete(who)
      expect offered.to_confirm.map(it => it.fixture.place) == paper.list_for(who)
      if rng.below(15) == 0 {
        heir = clients.keys()[rng.below(clients.size)]
        expect is_accepted(clients[who], cup.handover_call(heir)) == paper.hand_over(who, heir)
      } else if shown.turn is not none and rng.below(matches + 1) == 0 {
        opponent = field[rng.below(size)]
        expect is_accepted(clients[who], cup.choice_call(opponent)) == paper.choose(who, opponent)
      } else {
        (place, act) = (Place { round, index: rng.below(matches) }, acts[rng.below(acts.size)])
        expect is_accepted(clients[who], call_for(shown, place, act)) == paper.act(who, place, act)
      }

      shown = cup.overview()
      expect as_sheets(shown) == paper.sheets
      steps += 1
    }

    // Each in turn takes it over and tries to delete it.
    for who, client in clients {
      clients["Ada"].send(cup.handover_call(who))
      paper.organizer = who
      expect is_accepted(client, cup.delete_call()) == paper.may_delete(who)
      if paper.may_delete(who) { break }
    }
  })
}

test "a list that's left open confirms just what it would on paper" with scenarios {
  set_time_limit(3m)
  (size, seed) = (each(4, 7, 8, 13), each(0..2))
  play(() => {
    var rng = random.new(u64(10 * size + seed)), paper = Paper {}
    (cup, members) = (Cup(), List.filled_by(size - 1, index => Text("P{index + 1}")))
    var clients = Map.of(members, name => (name, cup.enter(name)))
    clients["Olga"] = cup.organizer
    cup.add_guests("Gus")
    cup.start()
    paper.open_round(members + ["Gus"])
    var press = cup.confirm_listed_call(), shown = cup.overview()
    while shown.champion is none {
      (anyone, organizer) = (clients.keys()[rng.below(clients.size)], copy paper.organizer)
      (round, sheet) = (paper.round(), copy paper.sheets[paper.round()])
      match rng.below(20) {
        0 => expect is_accepted(clients[organizer], cup.handover_call(anyone))
          == paper.hand_over(organizer, anyone)
        1..=2 => {
          listed = clients[organizer].send(Server.tournaments.overview(cup.id)).to_confirm
          press = Server.reporting.confirm_listed(cup.id, Seen.of(listed))
          paper.open_list = paper.list_for(organizer)
        }
        3..=4 => {
          who = if rng.below(4) == 0 { anyone } else { organizer }
          if paper.confirm_list(who) is some(count) {
            expect clients[who].send(press) == count
          } else {
            expect not is_accepted(clients[who], press)
          }
        }
        _ if rng.below(sheet.games.size + sheet.pool().size) >= sheet.games.size => {
          expect is_accepted(clients[organizer], cup.choice_call(sheet.pool()[0]))
            == paper.choose(organizer, sheet.pool()[0])
        }
        else => {
          // Mostly it's the favorite, who reports.
          place = Place { round, index: rng.below(sheet.games.size) }
          game = sheet.games[place.index]
          actor = [organizer, game.underdog].get(rng.below(6)) else game.favorite
          who = if guests.has(actor) { organizer } else { actor }
          act = acts.get(rng.below(2 * acts.size)) else :report(:favorite)
          expect is_accepted(clients[who], call_for(shown, place, act))
            == paper.act(who, place, act)
        }
      }

      shown = cup.overview()
      expect as_sheets(shown) == paper.sheets
    }
  })
}

// Time passes in whole hours, apart from a few seconds a step, which add up to less than one.
test "shortlists and the clock make just the choices that they would on paper" with scenarios {
  set_time_limit(3m)
  (size, seed) = (each(8, 9, 13, 16), each(0..3))
  play(() => {
    var rng = random.new(u64(10 * size + seed)), paper = Paper {}
    (cup, field) = (Cup(), List.filled_by(size, index => Text("P{index + 1}")))
    var clients = Map.of(field, name => (name, cup.enter(name)))
    clients["Olga"] = cup.organizer
    cup.start()
    paper.open_round(field)
    for _ in 0..150 {
      take_turn_step(cup, clients, edit paper, edit rng)
      wait_a_moment()
      shown = cup.overview()
      expect as_sheets(shown) == paper.sheets
      expect shown.deadline.map(at => (at - club.now()) / 1h + 1) == paper.hours_left()
    }
  })
}

fn take_turn_step(
  cup: Cup,
  clients: Map<Text, TestClient>,
  edit paper: Paper,
  edit rng: random.Rng,
) {
  (round, sheet) = (paper.round(), copy paper.sheets[paper.round()])
  who = if rng.below(4) == 0 { "Olga" } else { sheet.field[rng.below(sheet.places() + 1)] }

  // These are from the bottom half, or just above it.
  candidates = sheet.field[sheet.places() - 1..]
  names = List.filled_by(rng.below(4), _ => candidates[rng.below(candidates.size)])
  match rng.below(20) {
    0..=6 => {
      if cup.shortlist_of(clients[who]) is some(saved) {
        expect saved == (paper.shortlists.get((round, who))?.join(" ") else "")
      }

      saving = cup.shortlist_call(clients[who], names.join(" "))
      expect is_accepted(clients[who], saving) == paper.shortlist(who, names)
    }
    7..=8 if not sheet.pool().is_empty() and not names.is_empty() => {
      expect is_accepted(cup.organizer, cup.choice_call(names[0])) == paper.choose("Olga", names[0])
    }
    9..=10 => {
      hours = [1, 1, 2].get(rng.below(4))
      expect is_accepted(clients[who], cup.limit_call(hours.map(it => 60 * it)))
        == paper.set_limit(who, hours)
    }
    11..=13 => {
      scenarios.wait(1h)
      paper.pass_an_hour()
    }
    14 => restart()
    else => {
      for (place, act) in organizers_steps(sheet, round, is_backward: rng.below(2) == 0) {
        expect is_accepted(cup.organizer, call_for(cup.overview(), place, act))
          == paper.act("Olga", place, act)
      }
    }
  }
}

// Records the results of a round that's fully paired, or undoes the latest choice or the round
// itself.
fn organizers_steps(sheet: Sheet, round: Int, is_backward: Bool) -> List<(Place, Act)> {
  if not is_backward {
    count = if sheet.pool().is_empty() { sheet.games.size } else { 0 }
    return List.filled_by(count, index => (Place { round, index }, Act.report(Side.all[index % 2])))
  }

  if sheet.games.find_last_where(game => game.took_a_turn()) is some(index) {
    return [(Place { round, index }, :take_back)]
  }

  if round == 0 { [] } else { [(Place { round: round - 1, index: 0 }, :clear)] }
}
