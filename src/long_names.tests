// On a phone, no name keeps anyone from reading the records or the standings.
import random
import test_tabs { BrowserTab, css }
import server/scenarios
import ../share/results { Side }
import ./club { Cup }
import ./entries
import ./main { play }

with scenarios

const phone_width = 390

// Scrolls the table from side to side, and returns the text of each cell that was never wholly in
// view. The first column stays in place, so a cell has to be clear of that too.
fn hidden_cells(phone: BrowserTab) -> List<Text> {
  cells = css("tbody tr > :not(:first-child)")
  var hidden = Set.of(List.filled_by(phone.count(cells), index => index))
  expect hidden.size > 0
  for _ in 0..30 {
    pinned = phone.bounding_boxes(css("tbody tr > :first-child"))[0]
    frame = phone.bounding_box(css(".pin-first"))
    right = min(frame.x + frame.width, F64(phone_width))
    for index, cell in phone.bounding_boxes(cells) {
      if cell.x >= pinned.x + pinned.width - 1.0 and cell.x + cell.width <= right + 1.0 {
        _ = hidden.swap_remove(index)
      }
    }

    if hidden.size == 0 { break }
    phone.scroll_by(css(".pin-first"), 40.0, 0.0)
  }

  var texts = List<Text>()
  for index in hidden { texts.push(phone.texts(cells)[index]) }
  texts
}

fn expect_readable_tables(cup: Cup) {
  phone = cup.organizer.open_tab("/")
  phone.resize(phone_width, 800)
  for address in ["/records", "/tournaments/{cup.id}?show=standings"] {
    phone.visit(address)
    expect phone.count(css("tbody tr")) == cup.overview().entrants.size
    expect hidden_cells(phone) == []
    expect not phone.overflows_horizontally(css("html"))
  }
}

test "every figure can be scrolled into view beside a long name" with test_tabs {
  set_time_limit(2m)
  name = each(Text("Alexandra Wojciechowska & Christopher Montgomery"), "W".repeat(100))
  play(() => {
    cup = Cup()
    _ = cup.enter("Ann")
    cup.organizer.send(Server.entries.add_guest(cup.id, name))
    cup.start()
    cup.record(0, :favorite)
    expect_readable_tables(cup)
  })
}

// These are the widest letters, and those that give a browser nowhere to break a line.
const alphabets: [Str] = [
  "W",
  "Wi ",
  "W\u{a0}",
  "\u{fdfd}",
  "\u{2e3b}",
  "王",
  "🏓",
  "علي",
  "M\u{2060}",
]

// Half of them are as long as a name may be.
fn drawn_name(edit rng: random.Rng, number: Int, alphabet: Str) -> Text {
  var letters = List<Char>(), name = "{number}"
  for letter in alphabet.chars { letters.push(letter) }
  for _ in 0..min(rng.below(200), 99) { name.push_char(letters[rng.below(letters.size)]) }
  name
}

test "every cell can be scrolled into view, whatever the winners and losers are called"
    with test_tabs {
  set_time_limit(3m)
  seed = each(0..3)
  play(() => {
    cup = Cup()
    var rng = random.new(u64(seed))
    for number, alphabet in alphabets {
      cup.organizer.send(Server.entries.add_guest(cup.id, drawn_name(edit rng, number, alphabet)))
    }

    cup.start()
    cup.record(0, Side.all[rng.below(2)])
    for seat in cup.overview().rounds[1].available()[..3] {
      cup.organizer.send(cup.choice_call(seat.name))
    }

    for index in 0..4 { cup.record(index, Side.all[rng.below(2)]) }
    expect_readable_tables(cup)
  })
}
