// Turns a saved tournament into what one member is shown.
import ../share/direction { isolated }
import ../share/halves
import ../share/overview { Fixture, MatchView, Overview, ReportedResult, RoundView, Seat, Status }
import ../share/players { Player }
import ../share/results { Place }
import ./access { Actor }
import ./account
import ./ranking { Ranking }
import ./round { Match, Outcome, Round }
import ./state { State }
import ./tournament { Tournament }

pub fn name_of(db: State, player: Player) -> Text {
  match player {
    :member(id) => account.name_of(db, id)
    :guest(name) => name
  }
}

// Their name, to go among other words.
pub fn mention(db: State, player: Player) -> Text { isolated(name_of(db, player)) }

// Every change to a tournament lengthens its timeline.
pub fn revision(db: State, id: Str) -> Int { db.events.count_under(id) }

pub fn overview(db: State, actor: Actor, id: Str, saved: Tournament) -> Overview {
  turn = saved.turn()
  is_organizer = access.is_organizer(actor, saved)
  Overview {
    id,
    revision: revision(db, id),
    details: saved.details,
    organizer: account.name_of(db, saved.organizer_id),
    me: :member(actor.id),
    is_organizer,
    may_hand_over: access.may_hand_over(actor, saved),
    may_delete: access.deleting_refusal(actor, saved) is none,
    may_reopen_entries: is_organizer
      and saved.stage is :started(bracket)
      and bracket.is_untouched(),
    entrants: seats(db, saved.entrants()),
    rounds: List.filled_by(saved.rounds().size, index => round_view(db, actor, saved, index)),
    time_limit: saved.time_limit,
    turn,
    deadline: saved.deadline(),
    may_choose: turn is some(now) and access.may_choose_for(actor, saved, now.chooser),
    may_remark: turn is some(now) and access.may_quote(actor, now.chooser),
    to_confirm: to_confirm(db, actor, saved),
    champion: champion(db, saved),
  }
}

// The current round's results that the user may confirm in one go, in match order.
pub fn to_confirm(db: State, actor: Actor, saved: Tournament) -> List<ReportedResult> {
  claim every listed in result {
    listed.fixture.place.round == saved.rounds().size - 1
      and access.may_confirm_in_list(actor, saved, listed.fixture.place)
      and shows_report(db, saved, listed)
  }

  :started(bracket) = saved.stage else return []
  round = bracket.current()
  places =
    List.filled_by(round.matches.size, index => Place { round: bracket.current_index(), index })
  places.filter_map(place => {
    :reported(report) = round.matches[place.index].outcome else return none
    if not access.may_confirm_in_list(actor, saved, place) { return none }
    ReportedResult {
      fixture: fixture(db, round, place),
      reporter: account.name_of(db, report.reported_by),
      revision: report.revision,
    }
  })
}

// Whether its match has an undisputed report, with just those players, winner, score and reporter.
pub spec fn shows_report(db: State, saved: Tournament, listed: ReportedResult) -> Bool {
  pairing = saved.match_at(listed.fixture.place) else return false
  :reported(made) = pairing.outcome else return false
  round = saved.rounds()[listed.fixture.place.round]
  listed.fixture.favorite.player == round.player(pairing, :favorite)
    and listed.fixture.underdog.player == round.player(pairing, :underdog)
    and listed.fixture.reported_winner == made.winner
    and listed.fixture.score == made.score.trim()
    and listed.reporter == account.name_of(db, made.reported_by)
    and listed.revision == made.revision
}

fn seat(db: State, ranking: Ranking, rank: Int) -> Seat {
  player = ranking.holder(rank)
  Seat { player, name: name_of(db, player), rank }
}

fn seats(db: State, ranking: Ranking) -> List<Seat> {
  List.filled_by(ranking.size(), index => seat(db, ranking, index + 1))
}

fn champion(db: State, saved: Tournament) -> Seat? {
  :started(bracket) = saved.stage else return none
  seat(db, saved.entrants(), try saved.entrants().rank_of(try bracket.champion()))
}

fn round_view(db: State, actor: Actor, saved: Tournament, round_index: Int) -> RoundView {
  round = saved.rounds()[round_index]
  RoundView {
    name: halves.round_name(round.ranking.size()),
    seats: seats(db, round.ranking),
    byes: round.bye_count(),
    top_half: round.top_half(),
    matches: List.filled_by(round.matches.size, index => {
      match_view(db, actor, saved, Place { round: round_index, index })
    }),
  }
}

fn match_view(db: State, actor: Actor, saved: Tournament, place: Place) -> MatchView {
  :started(bracket) = saved.stage else panic("there are no matches before the start")
  is_organizer = access.is_organizer(actor, saved)
  round = bracket.rounds[place.round]
  pairing = round.matches[place.index]
  time_ran_out = pairing.choice?.means is some(:timeout)
  MatchView {
    fixture: fixture(db, round, place),
    was_chosen: pairing.choice is not none and not time_ran_out,
    time_ran_out,
    chosen_by_proxy: proxy(db, pairing, round.player(pairing, :favorite)),
    remark: (pairing.choice?.remark else "").trim(),
    reporter: pairing.outcome.report().map(report => account.name_of(db, report.reported_by)),
    is_organizer_against_member: not round.has_guest(pairing)
      and round.side_of(pairing, :member(saved.organizer_id)) is not none,
    my_part: access.part_in(actor, saved, place),
    may_answer: access.answer_refusal(actor, saved, place) is none,
    may_take_back: is_organizer and bracket.can_take_back(place),
    may_clear: access.clearing_refusal(actor, saved, place) is none and bracket.can_clear(place),
  }
}

pub fn fixture(db: State, round: Round, place: Place) -> Fixture {
  pairing = round.matches[place.index]
  report = pairing.outcome.report()
  Fixture {
    place,
    favorite: seat(db, round.ranking, pairing.favorite),
    underdog: seat(db, round.ranking, pairing.underdog),
    status: status(pairing.outcome),
    reported_winner: report?.winner,
    score: (report?.score else "").trim(),
  }
}

table status(outcome: Outcome) -> Status {
  :unplayed     => :unplayed
  :reported(_)  => :reported
  :disputed(_)  => :disputed
  :confirmed(_) => :confirmed
}

fn proxy(db: State, pairing: Match, favorite: Player) -> Text? {
  choice = try pairing.choice
  :member(id) = favorite else return none
  if id == choice.made_by or choice.means is :timeout {
    none
  } else {
    account.name_of(db, choice.made_by)
  }
}
