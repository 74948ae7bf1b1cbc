// The words that the server and the page both use for a match.
import ./direction { isolated }

// The favorite is the better-ranked of a match's two players, and is the one who chose.
pub type Side = favorite | underdog

// What a player says as they choose. It may be empty.
pub type Remark = Text where it.char_count() <= 100, "Keep it to 100 characters."

// Clubs score in all sorts of ways, so this is only shown. It may be empty.
pub type Score = Text where it.char_count() <= 40, "Keep the score to 40 characters."

// As in " (3-1)", to follow who won.
pub fn bracketed(score: Str) -> Text {
  if score.is_empty() { "" } else { " ({isolated(score)})" }
}

// Which round a match is in, and where in that round. Both count from 0.
pub data Place { round: Int, index: Int }
