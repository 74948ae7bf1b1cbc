// A tournament as the page is given it, with names filled in and the user's permissions worked out.
import ./players { Player }

pub type Title = Text
  where not it.is_blank() and it.char_count() <= 80, "Enter a name of up to 80 characters."

pub type Description = Text where it.char_count() <= 500, "Keep this to 500 characters."

pub data Details { title: Title, description: Description }

// A player, and the rank that they hold at some point in the tournament.
pub data Seat { player: Player, name: Text, rank: Int, is_me: Bool }

pub data Overview {
  id: Text,
  details: Details,
  organizer: Text,
  my_id: Text,
  is_organizer: Bool,
  entrants: List<Seat>,
}
