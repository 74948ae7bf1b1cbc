// When two names count as the same.
import unicode

// Names share a key if they differ only in case, in spacing, in characters that don't show, or in
// how an accent was typed.
pub fn key(name: Str) -> Text {
  var shown = ""
  for letter in name.chars {
    if letter.is_space() or not is_invisible(letter) { shown.push_char(letter) }
  }

  unicode.name_key(unicode.words(shown).join(" "))
}

fn is_invisible(letter: Char) -> Bool {
  unicode.is_default_ignorable(letter) or unicode.category(letter) is :control
}
