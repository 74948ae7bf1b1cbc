// A tournament, as it's saved.
import calls
import ../share/overview { Details, Turn }
import ../share/results { Place }
import ../share/time_limits { TimeLimit }
import ./bracket { Bracket }
import ./ranking { Ranking }
import ./round { Match, Round }
import ./spelling

pub type Stage = entering(Ranking) | started(Bracket)

// The current turn's clock. Only a choice by hand ends a turn that was `given_back`.
pub type TurnClock = untimed | runs_until(Moment) | given_back

pub data Tournament {
  organizer_id: Text,
  details: Details,
  stage: Stage = :entering(Ranking()),
  time_limit: TimeLimit? = none,
  clock: TurnClock = :untimed,
}

pub fn Tournament.has_started(self) -> Bool { @stage is :started(_) }

// Everyone who entered, as the organizer ranked them.
pub fn Tournament.entrants(self) -> read Ranking {
  match @stage {
    :entering(ranking) => ranking
    :started(bracket) => bracket.rounds[0].ranking
  }
}

// The same, to be changed, which is refused after the start.
pub fn Tournament.open_ranking(self) -> Ranking {
  :entering(ranking) = @stage else fail calls.invalid("This tournament has already started.")
  ranking
}

// The `spelling.key` of each guest's name.
pub fn Tournament.guest_keys(self) -> List<Text> {
  @entrants().players.filter_map(player => {
    :guest(name) = player else return none
    spelling.key(name)
  })
}

pub fn Tournament.bracket(self) -> Bracket {
  :started(bracket) = @stage else fail calls.invalid("This tournament hasn't started.")
  bracket
}

pub fn Tournament.turn(self) -> Turn? {
  :started(bracket) = @stage else return none
  Turn { round: bracket.current_index(), chooser: try bracket.chooser() }
}

pub fn Tournament.deadline(self) -> Moment? {
  if @clock is :runs_until(deadline) { deadline } else { none }
}

pub fn Tournament.is_out_of_time(self, now: Moment) -> Bool {
  @deadline() is some(deadline) and deadline <= now
}

// A turn that this begins gets the whole time limit, and one that goes on keeps its clock.
pub fn Tournament.with_stage(self, take stage: Stage, now: Moment) -> Tournament {
  var next = Tournament { ..self, stage }
  if next.turn() != @turn() { next.restart_clock(now) }
  next
}

// For a `bracket` whose latest choice was taken back. `with_stage` would start that turn's clock,
// and its shortlist or its deadline could then make the same choice again.
pub fn Tournament.with_turn_given_back(self, take bracket: Bracket) -> Tournament {
  Tournament { ..self, stage: :started(bracket), clock: :given_back }
}

pub fn Tournament.with_time_limit(self, time_limit: TimeLimit?, now: Moment) -> Tournament {
  var next = Tournament { ..self, time_limit }
  if @clock is not :given_back { next.restart_clock(now) }
  next
}

fn Tournament.restart_clock(edit self, now: Moment) {
  @clock = if @turn() is not none and @time_limit is some(minutes) {
    :runs_until(now + minutes * 1m)
  } else {
    :untimed
  }
}

pub fn Tournament.rounds(self) -> [Round] {
  if @stage is :started(bracket) { bracket.rounds } else { [] }
}

pub fn Tournament.match_at(self, place: Place) -> Match? {
  // The rules find every match by this, so they wouldn't notice if it missed one.
  claim every round_index, round in @rounds() {
    every index, pairing in round.matches {
      if place == Place { round: round_index, index } { result == pairing }
    }
  }

  claim if result is not none {
    0 <= place.round < @rounds().size and 0 <= place.index < @rounds()[place.round].matches.size
  }

  if @stage is :started(bracket) { bracket.match_at(place) } else { none }
}

pub fn Tournament.check_has_match(self, place: Place) {
  if @match_at(place) is none { fail calls.not_found("That match is no longer in the draw.") }
}
