// Who may make each change to a tournament. `State.rules` holds every mutation to these. Each one
// compares the tournament as it `was` with how it is `now`, and none uses access.stet, so a slip
// there can't hide here too.
import ../share/players { Player }
import ./tournament { Tournament }

// A tournament is none before it's created, and after it's deleted.
pub fn only_organizer_edits(was: Tournament?, now: Tournament?, user_id: Str) -> Bool {
  previous = was else return now?.organizer_id == user_id
  previous.organizer_id == user_id or now?.details == previous.details
}

// Anyone else can only add themselves at the bottom, or leave.
pub fn only_organizer_ranks(was: Tournament, now: Tournament, user_id: Str) -> Bool {
  user = Player.member(user_id)
  was.organizer_id == user_id
    or now.entrants.players == was.entrants.players
    or now.entrants.players == was.entrants.players + [user]
    or now.entrants.players == was.entrants.players.filter(player => player != user)
}
