// A tournament in a few words, for the first screen.
import ../share/overview { Overview, RoundView }
import ../share/results { Side }

pub type Phase = playing | entering | finished

// `to_do` is whatever the tournament is waiting for this user to do, and `deadline` is by when.
pub data Summary {
  key id: Text,
  title: Text,
  organizer: Text,
  entrants: Int,
  has_entered: Bool,
  phase: Phase,
  headline: Text,
  to_do: Text?,
  deadline: Moment?,
}

pub fn Summary.new(overview: Overview) -> Summary {
  Summary {
    id: overview.id,
    title: overview.details.title,
    organizer: overview.organizer,
    entrants: overview.entrants.size,
    has_entered: overview.entrants.any(seat => seat.player == overview.me),
    phase: phase(overview),
    headline: headline(overview),
    to_do: to_do(overview),
    deadline: if choice_to_make(overview) is none { none } else { overview.deadline },
  }
}

fn phase(overview: Overview) -> Phase {
  if overview.champion is not none { return :finished }
  if overview.rounds.is_empty() { :entering } else { :playing }
}

fn headline(overview: Overview) -> Text {
  round = overview.rounds.last() else return "Entries are open"
  if overview.champion is some(champion) {
    return "Won by {champion.mention()}, from #{champion.rank}"
  }

  if overview.chooser() is some(chooser) { return "{round.name}: {chooser.mention()} is choosing" }
  "{round.name}: {round.unconfirmed().size.with_noun("result", "results")} to come"
}

fn choice_to_make(overview: Overview) -> Text? {
  chooser = try overview.chooser()
  if chooser.player == overview.me { return "Choose your opponent" }
  if overview.may_choose and chooser.player is :guest(_) { return "Choose for {chooser.mention()}" }
  none
}

fn to_do(overview: Overview) -> Text? {
  round = try overview.rounds.last()
  if choice_to_make(overview) is some(task) { return task }
  if to_do_as_referee(round) is some(task) { return task }
  own = try round.match_of(overview.me)
  opponent = own.fixture.opponent_of(overview.me).mention()
  match own.fixture.status {
    :unplayed => "Play {opponent}"
    :reported if own.may_answer => "Confirm your result against {opponent}"
    :disputed => "Settle your result with {opponent}"
    else => none
  }
}

// Two members confirm their own result, so the organizer is only needed if they disagree.
fn to_do_as_referee(round: RoundView) -> Text? {
  claim every shown in round.matches {
    if shown.my_part is :referee and shown.fixture.status is :disputed {
      result == "Settle a dispute"
    }
  }

  refereed = round.unconfirmed().filter(it => it.my_part is :referee)
  if refereed.any(it => it.fixture.status is :disputed) { return "Settle a dispute" }
  for shown in refereed {
    guests = Side.all.count(side => shown.fixture.seat(side).player is :guest(_))
    match shown.fixture.status {
      :reported if guests > 0 => return "Confirm a guest's result"
      :unplayed if guests == 2 => return "Record the guests' results"
      else => {}
    }
  }

  none
}
