// The example in README.md, press by press.
import test_tabs { BrowserTab, css, open_tab }
import server/scenarios
import ./account { join_by_form }
import ./main { play }

fn record(tab: BrowserTab, pair: Str, winner: Str) {
  tab.click(css(".match[aria-label='{pair}'] button", text: "Record the result"))
  tab.click("{winner} won")
  tab.click("Save the result")
}

test "a newcomer takes four guests to a champion, with an upset" with scenarios, test_tabs {
  play(() => {
    tab = open_tab("/")
    join_by_form(tab, "Olga")
    tab.click("New tournament")
    tab.type("Name", "Spring Cup")
    tab.click("Create")
    for name in ["Ann", "Bo", "Cy", "Di"] {
      tab.type("Guest's name", name)
      tab.click("Add guest")
    }

    expect tab.texts(css(".entrant .player")) == ["#1 Ann", "#2 Bo", "#3 Cy", "#4 Di"]
    for label in ["Start the tournament", "Start"] { tab.click(label) }
    expect tab.is_visible("Ann is choosing")
    for label in ["Choose Di", "Lock it in", "Matches"] { tab.click(label) }
    record(tab, "Ann v Di", "Di")
    expect tab.is_visible("Di won and took rank #1.")
    record(tab, "Bo v Cy", "Bo")
    record(tab, "Di v Bo", "Di")
    expect tab.texts(css(".champion h2")) == ["Di"]
    expect tab.is_visible("Entered as #4, and beat Ann, then Bo.")
    tab.click("Diagram")
    expect tab.texts(css(".box.regret .name")) == ["Ann", "Di"]
    expect tab.texts(css(".box.regret .caption")) == ["regrets choosing"]
  })
}
