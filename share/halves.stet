// How the players in a round are divided. The highest ranks have byes, the rest of the top half
// choose, and the bottom half are chosen from.
import ./players { max_entrants }

pub type FieldSize = Int where 2 <= it <= max_entrants

// How many players go on to the next round. It's a power of two, so only the first round has byes.
pub table top_half(size: FieldSize) -> Int {
  2       => 1
  3..=4   => 2
  5..=8   => 4
  9..=16  => 8
  17..=32 => 16
  33..=64 => 32
  else    => 64
}

// Every round has a match, and there's a chooser for each player in the bottom half.
claim every size: FieldSize { top_half(size) < size <= 2 * top_half(size) }

pub fn match_count(size: FieldSize) -> Int { size - top_half(size) }

pub fn bye_count(size: FieldSize) -> Int { top_half(size) - match_count(size) }

// The byes fill the field to a power of two, and no smaller number would.
claim every size: FieldSize {
  bye_count(size) >= 0
    and (size + bye_count(size)).is_power_of_two()
    and every fewer in 0..bye_count(size) { not (size + fewer).is_power_of_two() }
}

// How many players begin each round, from the first to the final.
pub fn round_sizes(entrants: Int) -> List<Int> {
  var sizes = List<Int>(), left = entrants
  while FieldSize.of(left) is some(size) {
    sizes.push(size)
    left = top_half(size)
  }

  sizes
}

pub fn round_name(size: FieldSize) -> Text {
  match top_half(size) {
    1 => "Final"
    2 => "Semifinals"
    4 => "Quarterfinals"
    else => "Round of {2 * top_half(size)}"
  }
}

expect [2, 3, 4, 5, 6, 8, 11, 65, 128].map(size => bye_count(size)) == [0, 1, 0, 3, 2, 0, 5, 63, 0]
expect round_sizes(100) == [100, 64, 32, 16, 8, 4, 2] and round_sizes(1).is_empty()
expect round_name(11) == "Round of 16" and round_name(3) == "Semifinals"
