// How long each turn to choose may take.

// In minutes.
pub type TimeLimit = Int
  where 1 <= it <= 10_080, "Enter from 1 to 10,080 whole minutes, which is 7 days."

pub fn in_words(limit: TimeLimit) -> Text {
  parts = [(limit / 1440, "day"), (limit / 60 % 24, "hour"), (limit % 60, "minute")]
  parts
    .filter(part => part.0 > 0)
    .map(((count, unit)) => count.with_noun(unit, "{unit}s"))
    .join(" ")
}

expect in_words(1) == "1 minute" and in_words(60) == "1 hour" and in_words(10_080) == "7 days"
expect in_words(1590) == "1 day 2 hours 30 minutes"
