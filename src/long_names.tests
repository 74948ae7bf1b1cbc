// On a phone, no name keeps anyone from reading the records or the standings.
import test_tabs { BrowserTab, css }
import server/scenarios
import ./club { Cup }
import ./entries
import ./main { play }

with scenarios

const phone_width = 390

// Scrolls the table from side to side, and returns the text of each cell that was never wholly in
// view. The first column stays in place, so a cell has to be clear of that too.
fn hidden_cells(phone: BrowserTab) -> List<Text> {
  cells = css("tbody tr > :not(:first-child)")
  var hidden = Set.of(List.filled_by(phone.count(cells), index => index))
  expect hidden.size > 0
  for _ in 0..30 {
    pinned = phone.bounding_boxes(css("tbody tr > :first-child"))[0]
    frame = phone.bounding_box(css(".pin-first"))
    right = min(frame.x + frame.width, F64(phone_width))
    for index, cell in phone.bounding_boxes(cells) {
      if cell.x >= pinned.x + pinned.width - 1.0 and cell.x + cell.width <= right + 1.0 {
        _ = hidden.swap_remove(index)
      }
    }

    if hidden.size == 0 { break }
    phone.scroll_by(css(".pin-first"), 40.0, 0.0)
  }

  var texts = List<Text>()
  for index in hidden { texts.push(phone.texts(cells)[index]) }
  texts
}

fn expect_readable_tables(cup: Cup) {
  phone = cup.organizer.open_tab("/")
  phone.resize(phone_width, 800)
  for address in ["/records", "/tournaments/{cup.id}?show=standings"] {
    phone.visit(address)
    expect phone.count(css("tbody tr")) == cup.overview().entrants.size
    expect hidden_cells(phone) == []
    expect not phone.overflows_horizontally(css("html"))
  }
}

test "every figure can be scrolled into view beside a long name" with test_tabs {
  set_time_limit(2m)
  name = each(Text("Alexandra Wojciechowska & Christopher Montgomery"), "W".repeat(100))
  play(() => {
    cup = Cup()
    _ = cup.enter("Ann")
    cup.organizer.send(Server.entries.add_guest(cup.id, name))
    cup.start()
    cup.record(0, :favorite)
    expect_readable_tables(cup)
  })
}
