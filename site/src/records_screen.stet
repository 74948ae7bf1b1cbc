// The club's records.
import extra/data_table { DataTable, column }
import ../../share/direction { isolated }
import ../../src/records
import ./layout { MemberLayout }

view RecordsScreen() at "/records" in MemberLayout {
  live tallies = await Server.records.list()
  live columns = [
    column("name", "Player"),
    column("titles", "Titles"),
    column("wins", "Wins"),
    column("losses", "Losses"),
    column("times_chosen", "Times chosen"),
    column("upsets", "Upsets"),
    column("regrets", "Regrets"),
  ]
  live table = data_table.table(@tallies, row => row.player.key(), @columns)

  <title>"Club records"</title>
  <header>
    <hgroup>
      <h1>"Club records"</h1>
      <p>"An upset is a win over a better rank. A regret is a loss to an opponent you chose."</p>
    </hgroup>
  </header>
  <dl class="stats">
    <Honor title="Most titles" noun="title" counts={@tallies.map(row => (row.name, row.titles))}/>
    <Honor title="Giant killer" noun="upset" counts={@tallies.map(row => (row.name, row.upsets))}/>
    <Honor
      title="Should have known better"
      noun="regret"
      counts={@tallies.map(row => (row.name, row.regrets))}
    />
  </dl>
  <DataTable
    table={@table}
    label="Records"
    empty="Records begin with the first tournament."
    cards={false}
    class="pin-first"
  >
    view cell(row, field) {
      <span class.named={field == "name"}>{@table.cell_text(row, field)}</span>
    }
  </DataTable>
}

const most_named = 2

view Honor(title: Str, noun: Str, counts: List<(Text, Int)>) {
  best = counts.map(count => count.1).max() else 0
  holders = counts.filter(count => count.1 == best).map(count => isolated(count.0))

  <div>
    <dt>{title}</dt>
    if best == 0 {
      <dd>"Nobody yet"</dd>
    } else {
      <dd>
        if holders.size > most_named { "{holders.size} players" } else { {holders.join(" and ")} }
      </dd>
      <dd>{best.with_noun(noun, "{noun}s")}</dd>
    }
  </div>
}
