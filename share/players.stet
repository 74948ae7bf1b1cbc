// The words that the server and the page both use for players.

// A member has an account. A guest doesn't, so the organizer acts for them.
pub type Player = member(id: Text) | guest(name: Text)

pub const max_entrants = 128

// A text that's different for each player.
pub fn Player.key(self) -> Text {
  match self {
    :member(id) => "member {id}"
    :guest(name) => "guest {name}"
  }
}
