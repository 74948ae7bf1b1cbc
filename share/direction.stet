// Keeps what someone typed from reordering a sentence. Left to itself, a browser draws the score in
// "Ann beat NAME (3-1)" backwards and before the name, if that's in Arabic or Hebrew.

const left_to_right_isolate = '\u{2066}'
const end_of_isolate = '\u{2069}'

// Use this for a name, a title, a score or a remark that goes among other words. It's then drawn as
// it would be by itself. This works on text, and not with <bdi>, so that a refusal, a tooltip or a
// saved timeline entry can use it too.
pub fn isolated(typed: Str) -> Text {
  var kept = "", may_reorder = false
  for letter in typed.chars {
    if is_right_to_left(letter) or sets_direction(letter) { may_reorder = true }

    // Either of these could end the isolate early, or keep it open.
    if not sets_direction(letter) {
      kept.push_char(if ends_paragraph(letter) { ' ' } else { letter })
    }
  }

  if may_reorder { "{left_to_right_isolate}{kept}{end_of_isolate}" } else { typed }
}

// The right-to-left mark, and the blocks that Unicode sets aside for such scripts.
fn is_right_to_left(letter: Char) -> Bool {
  letter is '\u{200f}' | '\u{590}'..='\u{8ff}' | '\u{fb1d}'..='\u{fdff}' | '\u{fe70}'..='\u{fefe}'
    or letter is '\u{10800}'..='\u{10fff}' | '\u{1e800}'..='\u{1efff}'
}

// Embeddings, overrides and isolates.
fn sets_direction(letter: Char) -> Bool {
  letter is '\u{202a}'..='\u{202e}' | '\u{2066}'..='\u{2069}'
}

fn ends_paragraph(letter: Char) -> Bool {
  letter is '\n' | '\r' | '\u{1c}'..='\u{1e}' | '\u{85}' | '\u{2029}'
}

expect isolated("Zoë O’Neill 王") == "Zoë O’Neill 王"
expect isolated("علي") == "\u{2066}علي\u{2069}" and isolated("٣") == "\u{2066}٣\u{2069}"
expect isolated("\u{2069}\u{202e}Hal\u{2029}B") == "\u{2066}Hal B\u{2069}"
