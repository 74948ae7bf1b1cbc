// A tournament as the page is given it, with names filled in and the user's permissions worked out.
import ./players { Player }
import ./results { Place }

pub type Title = Text
  where not it.is_blank() and it.char_count() <= 80, "Enter a name of up to 80 characters."

pub type Description = Text where it.char_count() <= 500, "Keep this to 500 characters."

pub data Details { title: Title, description: Description }

// A player, and the rank that they hold at some point in the tournament.
pub data Seat { player: Player, name: Text, rank: Int, is_me: Bool }

pub data Turn { round: Int, chooser: Player }

// `chosen_by_proxy` names the organizer if they chose on a member's behalf.
pub data MatchView {
  key place: Place,
  favorite: Seat,
  underdog: Seat,
  was_chosen: Bool,
  chosen_by_proxy: Text?,
  remark: Text,
}

// `seats` has everyone in the round by rank, beginning with those who have `byes`.
pub data RoundView {
  name: Text,
  seats: List<Seat>,
  byes: Int,
  top_half: Int,
  matches: List<MatchView>,
}

pub fn RoundView.match_of(self, player: Player) -> read MatchView? {
  @matches.first_where(it => it.favorite.player == player or it.underdog.player == player)
}

// `rounds` is empty until the tournament starts.
pub data Overview {
  id: Text,
  details: Details,
  organizer: Text,
  is_organizer: Bool,
  entrants: List<Seat>,
  rounds: List<RoundView>,
  turn: Turn?,
  may_choose: Bool,
  may_remark: Bool,
}
