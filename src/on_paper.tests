// The saved rules would all hold on a server that refused everything. So here everyone tries calls
// at random, and the server has to accept and refuse just what a model of NOTES.md does.
import calls { ExportCall, Seen }
import random
import server/scenarios { TestClient }
import ../share/overview { Overview, Status }
import ../share/results { Place, Side }
import ./account { joined }
import ./club { Cup }
import ./corrections
import ./entries
import ./main { play }
import ./reporting

type Act = report(Side) | confirm | dispute | clear | take_back

const acts: [Act] = [:report(:favorite), :report(:underdog), :confirm, :dispute, :clear, :take_back]
const guests: [Str] = ["Gus", "Hal", "Ida"]

// ## The model

data Game {
  favorite: Text,
  underdog: Text,
  was_chosen: Bool,
  status: Status = :unplayed,
  winner: Side? = none,
  reporter: Text? = none,
}

fn Game.has_guest(self) -> Bool { guests.has(@favorite) or guests.has(@underdog) }
fn Game.is_word_of(self, who: Str) -> Bool { @has_guest() and @reporter == who }

fn Game.victor(self) -> Text? {
  if @status is not :confirmed { return none }
  if @winner == :favorite { @favorite } else { @underdog }
}

data Sheet { field: List<Text>, games: List<Game> = [] }

fn Sheet.places(self) -> Int {
  [1, 2, 4].filter(places => places < @field.size).max() else 0
}

fn Sheet.byes(self) -> Int { 2 * @places() - @field.size }
fn Sheet.chooser(self) -> Text { @field[@byes() + @games.size] }

fn Sheet.pool(self) -> List<Text> {
  @field[@places()..].filter(name => @games.all(game => game.underdog != name))
}

fn Sheet.pair_last(edit self) {
  [underdog] = @pool() else return
  @games.push(Game { favorite: @chooser(), underdog, was_chosen: false })
}

// Olga is the organizer. Each method returns whether the step was allowed.
data Paper { sheets: List<Sheet> = [] }

fn Paper.open_round(edit self, field: [Text]) {
  var sheet = Sheet { field }
  sheet.pair_last()
  @sheets.push(sheet)
}

fn Paper.choose(edit self, who: Str, underdog: Str) -> Bool {
  edit sheet = @sheets[@sheets.size - 1]
  if not sheet.pool().has(underdog) or (who != "Olga" and who != sheet.chooser()) { return false }
  sheet.games.push(Game { favorite: sheet.chooser(), underdog, was_chosen: true })
  sheet.pair_last()
  true
}

fn Paper.act(edit self, who: Str, place: Place, act: Act) -> Bool {
  game = @sheets[place.round].games[place.index]
  plays = who == game.favorite or who == game.underdog
  referees = who == "Olga" and (not plays or game.has_guest())
  has_say = (plays or referees) and game.status is not :confirmed
  may_answer = has_say and game.status is not :unplayed and (referees or game.reporter != who)
  match act {
    :report(winner) => {
      status: Status = if referees { :confirmed } else { :reported }
      has_say and @record(place, Game { ..game, status, winner, reporter: who })
    }
    :confirm => may_answer and @record(place, Game { ..game, status: :confirmed })
    :dispute => may_answer and @record(place, Game { ..game, status: :disputed })
    :clear => {
      may_clear = not plays or game.victor() == who or game.is_word_of(who)
      who == "Olga" and may_clear and @clear(place)
    }
    :take_back => who == "Olga" and game.was_chosen and @take_back(place)
  }
}

fn Paper.record(edit self, place: Place, game: Game) -> Bool {
  @sheets[place.round].games[place.index] = game
  sheet = @sheets[place.round]
  is_over = sheet.pool().is_empty() and sheet.games.all(it => it.status is :confirmed)
  if is_over and sheet.field.size > 2 {
    winners = sheet.games.map(it => if it.winner == :favorite { it.favorite } else { it.underdog })
    @open_round(sheet.field[..sheet.byes()] + winners)
  }

  true
}

fn Paper.clear(edit self, place: Place) -> Bool {
  later = @sheets[place.round + 1..].flat_map(sheet => sheet.games)
  if later.any(game => game.was_chosen or game.status is not :unplayed) { return false }
  @sheets.truncate(place.round + 1)
  Game { favorite, underdog, was_chosen, .. } = @sheets[place.round].games[place.index]
  @record(place, Game { favorite, underdog, was_chosen })
}

fn Paper.take_back(edit self, place: Place) -> Bool {
  undone = @sheets[place.round].games[place.index..]
  if undone.any(game => game.status is not :unplayed) { return false }
  if undone.count(game => game.was_chosen) > 1 { return false }
  @sheets[place.round].games.truncate(place.index)
  true
}

// ## The server

fn as_sheets(shown: Overview) -> List<Sheet> {
  shown.rounds.map(round => Sheet {
    field: round.seats.map(seat => seat.name),
    games: round.matches.map(it => Game {
      favorite: it.fixture.favorite.name,
      underdog: it.fixture.underdog.name,
      was_chosen: it.was_chosen,
      status: it.fixture.status,
      winner: it.fixture.reported_winner,
      reporter: it.reporter,
    }),
  })
}

fn call_for(shown: Overview, place: Place, act: Act) -> ExportCall<()> {
  seen = Seen.of(shown.rounds[place.round].matches[place.index].fixture)
  match act {
    :report(winner) => Server.reporting.report(shown.id, seen, winner, "")
    :confirm => Server.reporting.confirm(shown.id, seen)
    :dispute => Server.reporting.dispute(shown.id, seen)
    :clear => Server.corrections.clear_result(shown.id, seen)
    :take_back => Server.corrections.take_back_choice(shown.id, seen)
  }
}

// A refusal has to be the mutation's own, and not a broken rule or a panic.
fn is_accepted(client: TestClient, call: ExportCall<()>) -> Bool {
  client.send(call) catch refusal {
    expect refusal.kind is :forbidden | :invalid
    return false
  }

  true
}

test "the server accepts every fair step and no other, and saves what was asked" with scenarios {
  set_time_limit(3m)
  (size, seed) = (each(2..=7), each(0..4))
  play(() => {
    var rng = random.new(u64(10 * size + seed)), paper = Paper {}
    cup = Cup()
    var clients = Map.of(["Ann", "Bo", "Cy"], name => (Text(name), joined(name)))
    clients["Olga"] = cup.organizer
    var field = clients.keys() + guests.map(name => Text(name))
    rng.shuffle(edit field)
    field.truncate(size)
    for name in field {
      if guests.has(name) {
        cup.add_guests(name)
      } else {
        clients[name].send(Server.entries.enter(cup.id))
      }
    }

    cup.start()
    paper.open_round(field)
    var shown = cup.overview(), steps = 0
    while steps < 200 or shown.champion is none {
      who = clients.keys()[rng.below(clients.size)]
      round = max(rng.below(shown.rounds.size), rng.below(shown.rounds.size))
      matches = shown.rounds[round].matches.size
      if shown.turn is not none and rng.below(matches + 1) == 0 {
        opponent = field[rng.below(size)]
        expect is_accepted(clients[who], cup.choice_of(opponent)) == paper.choose(who, opponent)
      } else {
        (place, act) = (Place { round, index: rng.below(matches) }, acts[rng.below(acts.size)])
        expect is_accepted(clients[who], call_for(shown, place, act)) == paper.act(who, place, act)
      }

      shown = cup.overview()
      expect as_sheets(shown) == paper.sheets
      steps += 1
    }
  })
}
