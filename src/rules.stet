// Who may make each change to a tournament. `State.rules` holds every mutation to these. Each one
// compares the tournament as it `was` with how it is `now`, and none uses access.stet, so a slip
// there can't hide here too.
import ../share/players { Player, max_entrants }
import ../share/results { Place }
import ./round { Choice, Outcome, Round }
import ./tournament { Tournament }

// A tournament is none before it's created, and after it's deleted.
pub fn only_organizer_edits(was: Tournament?, now: Tournament?, user_id: Str) -> Bool {
  previous = was else return now?.organizer_id == user_id
  if previous.organizer_id == user_id { return true }
  current = now else return false
  current.details == previous.details
    and current.time_limit == previous.time_limit
    and current.has_started() == previous.has_started()
}

// Anyone else can only add themselves at the bottom, or leave. After the start, not even the
// organizer can change the entrants.
pub fn only_organizer_ranks(was: Tournament, now: Tournament, user_id: Str) -> Bool {
  (before, after, user) = (was.entrants().players, now.entrants().players, Player.member(user_id))
  if was.has_started() or now.has_started() { return after == before }
  was.organizer_id == user_id
    or after == before
    or after == before + [user]
    or after == before.filter(player => player != user)
}

pub fn has_no_part_in(tournament: Tournament, member_id: Str) -> Bool {
  tournament.organizer_id != member_id and not tournament.entrants().players.has(:member(member_id))
}

// `automatic_choices_are_due` judges those that nobody makes by hand.
pub fn only_chooser_chooses(was: Tournament, now: Tournament, user_id: Str) -> Bool {
  was.organizer_id == user_id or all_places(was, now, place => {
    choice_at(now, place) == choice_at(was, place)
      or is_turn_of(was, place, user_id)
      or is_automatic(now, place)
  })
}

fn is_turn_of(tournament: Tournament, place: Place, user_id: Str) -> Bool {
  next_place(tournament) == place and tournament.turn()?.chooser == Player.member(user_id)
}

// Where the current round's next match would go.
fn next_place(tournament: Tournament) -> Place? {
  :started(bracket) = tournament.stage else return none
  Place { round: bracket.current_index(), index: bracket.current().matches.size }
}

// An automatic choice ends the current turn, which wasn't given back, and says nothing. `listed` is
// the shortlist of the player whose turn it was.
pub fn automatic_choices_are_due(
  was: Tournament,
  now: Tournament,
  at: Moment,
  listed: [Player],
) -> Bool {
  all_places(was, now, place => {
    if choice_at(now, place) == choice_at(was, place) { return true }
    (rank, choice) = choice_at(now, place) else return true
    is_in_turn =
      next_place(was) == place and was.clock is not :given_back and choice.remark.is_empty()
    match choice.means {
      :by_hand => true
      :shortlist => is_in_turn
        and is_turn_of(was, place, choice.made_by)
        and is_first_left(was.rounds()[place.round], rank, listed)
      :timeout => is_in_turn
        and choice.made_by == was.organizer_id
        and was.clock is :runs_until(deadline)
        and at >= deadline
        and is_lowest_left(was.rounds()[place.round], rank)
    }
  })
}

fn is_first_left(round: Round, rank: Int, listed: [Player]) -> Bool {
  position = listed.find(round.ranking.holder(rank)) else return false
  listed[..position].all(earlier => {
    other = round.ranking.rank_of(earlier) else return true
    other <= round.top_half() or is_taken(round, other)
  })
}

fn is_taken(round: Round, rank: Int) -> Bool {
  round.matches.any(pairing => pairing.underdog == rank)
}

fn is_lowest_left(round: Round, rank: Int) -> Bool {
  every other in 1..=round.ranking.size() { other <= rank or is_taken(round, other) }
}

fn is_automatic(tournament: Tournament, place: Place) -> Bool {
  choice_at(tournament, place) is some((_, choice)) and choice.means is not :by_hand
}

// The choice that ended the turn, if that was automatic.
pub fn automatic_choice(was: Tournament, now: Tournament) -> Choice? {
  (_, choice) = try choice_at(now, try next_place(was))
  if choice.means is :by_hand { none } else { choice }
}

// A turn is marked from when its choice is taken back until it ends, and no other turn is.
pub fn given_back_turns_are_marked(was: Tournament, now: Tournament) -> Bool {
  is_given_back = if now.turn() == was.turn() {
    was.clock is :given_back
  } else {
    next_place(now) is some(place) and choice_at(was, place) is not none
  }

  (now.clock is :given_back) == is_given_back
}

// The whole limit is counted from when the turn began or the limit changed, which is `at`.
pub fn turns_get_their_time(was: Tournament, now: Tournament, at: Moment) -> Bool {
  if now.turn() == was.turn() and now.time_limit == was.time_limit { return now.clock == was.clock }
  if now.clock is :given_back { return true }
  if now.turn() is not none and now.time_limit is some(minutes) {
    now.clock == :runs_until(at + minutes * 60s)
  } else {
    now.clock is :untimed
  }
}

// The rank that was chosen, and how.
fn choice_at(tournament: Tournament, place: Place) -> (Int, Choice)? {
  pairing = try tournament.match_at(place)
  (pairing.underdog, try pairing.choice)
}

// Besides a match's players and the organizer, an admin has a say if the organizer plays in it.
pub fn only_players_report(was: Tournament, now: Tournament, user_id: Str, is_admin: Bool) -> Bool {
  was.organizer_id == user_id or all_places(was, now, place => {
    (before, after) = (outcome_at(was, place), outcome_at(now, place))
    is_correction = before is :confirmed(_) or after is :unplayed
    if after == before { return true }
    if opponent_of(was, place, user_id) is not none { return not is_correction }
    is_admin and opponent_of(was, place, was.organizer_id) is not none
  })
}

// A player can only put their own name to a new report, and can only confirm one that someone else
// made. That goes for an organizer who plays too, unless their opponent is a guest.
pub fn nobody_confirms_alone(was: Tournament, now: Tournament, user_id: Str) -> Bool {
  all_places(was, now, place => {
    (before, after) = (outcome_at(was, place), outcome_at(now, place))
    opponent = opponent_of(now, place, user_id) else return true
    after == before
      or (opponent is :guest(_) and was.organizer_id == user_id)
      or is_fair_step(before, after, user_id)
  })
}

fn is_fair_step(before: Outcome, after: Outcome, user_id: Str) -> Bool {
  match after {
    :unplayed => true
    :reported(report) => report.reported_by == user_id
    :disputed(report) if before is :disputed(_) => report.reported_by == user_id
    :disputed(report) | :confirmed(report) =>
      before.report() == report and report.reported_by != user_id
  }
}

// Whatever their role, a player clears only a confirmed win or their own report against a guest.
pub fn own_results_are_cleared_fairly(was: Tournament, now: Tournament, user_id: Str) -> Bool {
  all_places(was, now, place => {
    is_cleared = outcome_at(was, place) is not :unplayed and outcome_at(now, place) is :unplayed
    opponent = opponent_of(was, place, user_id) else return true
    not is_cleared or loser_at(was, place) == opponent or is_own_word(was, place, user_id)
  })
}

// A defeat outlasts anything that the loser does, which includes deleting the tournament.
pub fn own_defeats_stand(was: Tournament, now: Tournament?, user_id: Str) -> Bool {
  all_places(was, was, place => {
    loser_at(was, place) != Player.member(user_id)
      or is_own_word(was, place, user_id)
      or (now is some(current) and is_kept(was, current, place))
  })
}

// Whether the user's match against a member has a result that's yet to be confirmed.
pub fn has_unsettled_result(tournament: Tournament, user_id: Str) -> Bool {
  not all_places(tournament, tournament, place => {
    opponent_of(tournament, place, user_id) is not some(:member(_))
      or outcome_at(tournament, place) is :unplayed | :confirmed(_)
  })
}

// Whether the user played a guest there, and made the report themselves.
fn is_own_word(tournament: Tournament, place: Place, user_id: Str) -> Bool {
  opponent_of(tournament, place, user_id) is some(:guest(_))
    and outcome_at(tournament, place).report()?.reported_by == user_id
}

// A remark is shown as the chooser's own words, so nobody else may add one for a member.
pub fn choices_are_signed(was: Tournament, now: Tournament, user_id: Str) -> Bool {
  all_places(was, now, place => {
    if choice_at(now, place) == choice_at(was, place) { return true }
    (_, choice) = choice_at(now, place) else return true
    (chooser, _) = players_at(now, place) else return false
    (choice.made_by == user_id or is_automatic(now, place))
      and (choice.remark.is_empty() or chooser == :member(user_id) or chooser is :guest(_))
  })
}

// Someone else's report can only be confirmed or disputed, just as they made it.
pub fn reports_are_signed(was: Tournament, now: Tournament, user_id: Str) -> Bool {
  all_places(was, now, place => {
    (before, after) = (outcome_at(was, place), outcome_at(now, place))
    after == before or match after {
      :unplayed => true
      :reported(report) => report.reported_by == user_id
      :disputed(report) if before is :disputed(_) => report.reported_by == user_id
      :disputed(report) => before.report() == report
      :confirmed(report) => before.report() == report or report.reported_by == user_id
    }
  })
}

// Whatever a player does, their opponent's undisputed report is still there afterwards.
pub fn opponents_reports_stand(was: Tournament, now: Tournament, user_id: Str) -> Bool {
  all_places(was, now, place => {
    :reported(report) = outcome_at(was, place) else return true
    opponent_of(was, place, user_id) is not some(:member(_))
      or report.reported_by == user_id
      or outcome_at(now, place).report() == report
  })
}

pub fn disputes_last(was: Tournament, now: Tournament) -> Bool {
  all_places(was, now, place => {
    outcome_at(was, place) is not :disputed(_)
      or outcome_at(now, place) is :disputed(_) | :confirmed(_) | :unplayed
  })
}

// A change does one thing to one match, unless it's the organizer's and only confirms reports. So a
// correction never loses a choice or a result in another.
pub fn one_step_at_a_time(was: Tournament, now: Tournament, user_id: Str) -> Bool {
  if was.organizer_id == user_id and only_confirms_reports(was, now) { return true }
  all_places(was, now, place => {
    is_kept(was, now, place)
      or (is_one_step(was, now, place)
        and all_places(was, now, other => other == place or is_kept(was, now, other)))
  })
}

// Each match that changes had an undisputed report, which is confirmed just as it was made.
fn only_confirms_reports(was: Tournament, now: Tournament) -> Bool {
  all_places(was, now, place => {
    is_kept(was, now, place)
      or (is_one_step(was, now, place)
        and outcome_at(was, place) is :reported(report)
        and outcome_at(now, place) == :confirmed(report))
  })
}

// A choice is made, or taken back while it has no result, and is never altered. A confirmed result
// can only be cleared.
fn is_one_step(was: Tournament, now: Tournament, place: Place) -> Bool {
  (before, after) = (outcome_at(was, place), outcome_at(now, place))
  if was.match_at(place) is none or now.match_at(place) is none { return after == before }
  players_at(now, place) == players_at(was, place)
    and choice_at(now, place) == choice_at(was, place)
    and (before is not :confirmed(_) or after is :unplayed)
}

pub fn reopening_loses_nothing(was: Tournament, now: Tournament) -> Bool {
  now.has_started() or all_places(was, now, place => is_blank(was, place))
}

// Whether play has stopped short of a champion, with nothing that anyone can do to move it on.
pub fn is_stalled(tournament: Tournament) -> Bool {
  :started(bracket) = tournament.stage else return false
  round = bracket.current()
  if round.turn() is not none { return false }
  has_unpaired = round.bye_count() + 2 * round.matches.size < round.ranking.size()
  has_unpaired
    or (round.ranking.size() > 2 and round.matches.all(pairing => pairing.outcome is :confirmed(_)))
}

// The last two in a round are paired by themselves, so a blank match may come and go.
fn is_kept(was: Tournament, now: Tournament, place: Place) -> Bool {
  (is_blank(was, place) and is_blank(now, place))
    or (now.match_at(place) == was.match_at(place)
      and players_at(now, place) == players_at(was, place))
}

fn is_blank(tournament: Tournament, place: Place) -> Bool {
  pairing = tournament.match_at(place) else return true
  pairing.choice is none and pairing.outcome is :unplayed
}

fn outcome_at(tournament: Tournament, place: Place) -> Outcome {
  tournament.match_at(place)?.outcome else :unplayed
}

// The favorite and the underdog.
fn players_at(tournament: Tournament, place: Place) -> (Player, Player)? {
  pairing = try tournament.match_at(place)
  ranking = tournament.rounds()[place.round].ranking
  (ranking.holder(pairing.favorite), ranking.holder(pairing.underdog))
}

// This is none until the result is confirmed.
fn loser_at(tournament: Tournament, place: Place) -> Player? {
  (favorite, underdog) = try players_at(tournament, place)
  :confirmed(report) = outcome_at(tournament, place) else return none
  if report.winner is :favorite { underdog } else { favorite }
}

// This is none unless the user plays in that match.
fn opponent_of(tournament: Tournament, place: Place, user_id: Str) -> Player? {
  (favorite, underdog) = try players_at(tournament, place)
  if favorite == :member(user_id) { return underdog }
  if underdog == :member(user_id) { favorite } else { none }
}

// Tests every place where a match could be, before the change or after it.
inline fn all_places(was: Tournament, now: Tournament, rule: fn(Place) -> Bool) -> Bool {
  every round in 0..max(was.rounds().size, now.rounds().size) {
    every index in 0..max_entrants / 2 { rule(Place { round, index }) }
  }
}

pub proof fn no_match_is_left_out(was: Tournament, now: Tournament, place: Place) {
  require was.match_at(place) is not none or now.match_at(place) is not none
  claim not all_places(was, now, other => other != place)
}
