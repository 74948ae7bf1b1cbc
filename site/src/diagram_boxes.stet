// The diagram's boxes. A match reads from top to bottom, as in "Ann / regrets choosing / Di".
import ../../share/overview { MatchView, Overview, Seat }
import ../../share/tree { Node, caption_height, row_height }
import ./wording

pub view NodeBox(overview: Overview, node: Node, width: Int) {
  match node.content {
    :bye(seat) => <SingleBox overview={overview} seat={seat} note="bye" width={width}/>
    :unpaired(seat) => <SingleBox
      overview={overview}
      seat={seat}
      note={waiting_note(overview, node, seat)}
      width={width}
      is_open
    />
    :paired(shown) => <MatchBox
      overview={overview}
      shown={shown}
      width={width}
      height={node.height()}
    />
  }
}

fn waiting_note(overview: Overview, node: Node, seat: Seat) -> Text {
  if overview.turn?.chooser == seat.player { return "choosing" }
  if seat.rank <= overview.rounds[node.round].top_half { "waiting" } else { "available" }
}

view SingleBox(overview: Overview, seat: Seat, note: Str, width: Int, is_open: Bool = false) {
  <g
    class="box"
    class.open={is_open}
    class.turn={is_open and overview.turn?.chooser == seat.player}
    role="img"
    aria-label="{seat.name}: {note}"
    data-tip="{seat.mention()}: {note}"
  >
    <rect class="frame" width={width} height={row_height} rx="8"/>
    <PlayerRow
      seat={seat}
      is_me={seat.player == overview.me}
      top={0}
      width={width - 5 * note.size}
    />
    <text class="aside" x={width - 8} y={row_height / 2}>{note}</text>
  </g>
}

view MatchBox(overview: Overview, shown: MatchView, width: Int, height: Int) {
  fixture = shown.fixture
  story = wording.story(shown)

  <g class="box" class.regret={shown.is_regretted()} role="img" aria-label={story} data-tip={story}>
    <rect class="frame" width={width} height={height} rx="8"/>
    <rect class="band" x="1" y={row_height} width={width - 2} height={caption_height}/>
    if shown.was_chosen {
      <path class="arrow" d="M 20 {row_height + 4} v 12 m -4 -4 l 4 4 l 4 -4"/>
    }
    <text class="caption" x="40" y={height / 2}>{caption(shown)}</text>
    <text class="aside" x={width - 8} y={height / 2}>{shortened(short_result(shown), 9)}</text>
    for index, seat in [fixture.favorite, fixture.underdog] key index {
      <PlayerRow
        seat={seat}
        is_me={seat.player == overview.me}
        top={index * (height - row_height)}
        width={width}
        has_lost={fixture.loser() == seat}
      />
    }
  </g>
}

fn caption(shown: MatchView) -> Text {
  if shown.is_regretted() { return "regrets choosing" }
  if shown.time_ran_out { return "time ran out" }
  if shown.was_chosen { "chose" } else { "meets" }
}

fn short_result(shown: MatchView) -> Text {
  match shown.fixture.status {
    :unplayed => "to play"
    :reported => "reported"
    :disputed => "disputed"
    :confirmed => shown.fixture.score
  }
}

view PlayerRow(seat: Seat, is_me: Bool, top: Int, width: Int, has_lost: Bool = false) {
  <g transform="translate(0 {top + row_height / 2})" class.me={is_me} class.beaten={has_lost}>
    <rect class="disc" x="7" y="-9" width="26" height="18" rx="9"/>
    <text class="seed" x="20">"{seat.rank}"</text>
    <text class="name" x="40">{shortened(seat.name, (width - 48) / letter_width)}</text>
  </g>
}

// This is drawn around its left edge's middle, where the final's line arrives.
pub view ChampionBox(champion: Seat, width: Int) {
  <g class="crowned" role="img" aria-label="Champion: {champion.name}">
    <rect y="-28" width={width} height="56" rx="12"/>
    <text x={width / 2}>{shortened(champion.name, width / 10)}</text>
  </g>
}

// SVG can't cut text to fit, so names are cut by the width of an average letter.
const letter_width = 7

fn shortened(text: Str, most: Int) -> Text {
  if text.char_count() <= most { return text }
  var start = ""
  for letter in text.chars {
    if start.char_count() + 1 < most { start.push_char(letter) }
  }

  "{start.trim()}…"
}
