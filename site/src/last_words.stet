// The remarks of those who chose an opponent, and then lost to them.
import ../../share/direction { isolated }
import ../../share/overview { Overview }

pub view LastWords(overview: Overview) {
  regrets = overview.rounds.flat_map(round => round.matches.filter(it => it.is_regretted()))
  quoted = regrets.filter(shown => not shown.remark.is_empty())

  if quoted.is_empty() { return }
  <h2>"Famous last words"</h2>
  <div class="tiles">
    for shown in quoted key shown.fixture.place {
      <figure>
        <q>{isolated(shown.remark)}</q>
        <figcaption>
          "{shown.fixture.favorite.mention()}, before losing to {shown.fixture.underdog.mention()}"
        </figcaption>
      </figure>
    }
  </div>
}
