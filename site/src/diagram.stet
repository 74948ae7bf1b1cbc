// The diagram of who chose whom, and who came to regret it. It has a column for each round, and one
// for the champion.
import extra/zoomable { Zoomable }
import ../../share/halves
import ../../share/overview { Overview }
import ../../share/tree { Link, Tree }
import ./diagram_boxes { ChampionBox, NodeBox }
import ./last_words { LastWords }

const heading_height = 40
const column_gap = 36
const least_column_width = 226
const desktop_width = 1130
const phone_width = 328
const narrow_screen = "(max-width: 50rem)"

pub view Diagram(overview: Overview) {
  var is_narrow = Window.matches_media(narrow_screen)

  // A phone on its side can be wide enough to count as a desktop.
  task follow_width {
    loop {
      await Window.wait_for(["resize"])
      @is_narrow = Window.matches_media(narrow_screen)
    }
  }

  <div class="stack">
    <ul class="row legend">
      <li><span class="swatch regret"></span>"Chose them, and lost"</li>
      <li><span class="swatch line upset"></span>"An underdog takes the better rank"</li>
      if overview.entrants.any(seat => seat.player == overview.me) {
        <li><span class="swatch line mine"></span>"Your path"</li>
      }
    </ul>
    // Fitted to a phone it would be too small to read, so there it scrolls sideways, and ends at
    // the latest round.
    if @is_narrow {
      <div class="scroller" tabindex="0"><Drawing overview={overview} room={phone_width}/></div>
    } else {
      <Zoomable label="Diagram of the tournament">
        <Drawing overview={overview} room={desktop_width}/>
      </Zoomable>
    }
    <LastWords overview={overview}/>
  </div>
}

// Rounds that are yet to come are only drawn while they fit in `room`.
view Drawing(overview: Overview, room: Int) {
  live layout = Tree(overview.rounds)
  live headings =
    column_names(overview, max(active_column(overview) + 1, room / least_column_width))
  live column_width = max(least_column_width, room / @headings.size)

  (width, height) = (@column_width * @headings.size, heading_height + @layout.height + 16)
  box_width = @column_width - column_gap

  <svg
    viewBox="0 0 {width} {height}"
    style.--natural-width="{width}px"
    role="group"
    aria-label="Who chose whom"
  >
    for column, heading in @headings key column {
      <g
        transform="translate({column * @column_width})"
        class.current={column == active_column(overview)}
      >
        <rect class="lane" x="6" width={@column_width - 12} height={height} rx="12"/>
        <text class="heading" x={@column_width / 2} y="25">{heading}</text>
      </g>
    }
    <g transform="translate({column_gap / 2} {heading_height})">
      for link in @layout.links key (link.round, link.seat.player) {
        <LinkLine
          link={link}
          x={link.round * @column_width + box_width}
          is_mine={link.seat.player == overview.me}
        />
      }
      for node in @layout.nodes.sorted_by(it => (it.round, it.rank)) key (node.round, node.rank) {
        <g
          class="placed"
          style.transform="translate({node.round * @column_width}px, {node.top()}px)"
        >
          <NodeBox overview={overview} node={node} width={box_width}/>
        </g>
      }
      if overview.champion is some(champion) and @layout.links.last() is some(link) {
        <g transform="translate({overview.rounds.size * @column_width} {link.to})">
          <ChampionBox champion={champion} width={box_width}/>
        </g>
      }
    </g>
  </svg>
}

fn column_names(overview: Overview, most: Int) -> List<Text> {
  var names = halves.round_sizes(overview.entrants.size).map(size => halves.round_name(size))
  names.push("Champion")
  names.truncate(most)
  names
}

fn active_column(overview: Overview) -> Int {
  if overview.champion is none { overview.rounds.size - 1 } else { overview.rounds.size }
}

view LinkLine(link: Link, x: Int, is_mine: Bool) {
  (bend, end) = (x + column_gap / 2, x + column_gap)

  <path
    class="route"
    class.upset={link.is_upset}
    class.mine={is_mine}
    d="M {x} {link.from} C {bend} {link.from} {bend} {link.to} {end} {link.to}"
  />
}
