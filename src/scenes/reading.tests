// Reading a debate, through the page.
import test_tabs { css }
import server/scenarios
import ../committee { Committee, post }
import ../main { play }
import ../points
import ./cold_store { cold_store }

with scenarios, test_tabs

test "the verdict counts objections, and the figures count every point" {
  play(() => {
    it = cold_store()
    tab = it.ann.open_tab("/debates/{it.id}")
    expect tab.is_visible("2 objections still standing")
    expect tab.is_visible("As things are, the proposal is defeated.")
    expect tab.texts(css(".verdict dt")) == ["Standing", "Undecided", "Defeated"]
    expect tab.texts(css(".verdict dd")) == ["4", "3", "2"]
  })
}

test "the verdict follows other people's moves" {
  play(() => {
    it = Committee()
    tab = it.chair.open_tab("/debates/{it.id}")
    expect tab.is_visible("No objections")
    _ = post(it.ann, it.id, "Cash flow is thin", [0])
    expect test_tabs.becomes_true(15s, () => tab.is_visible("1 objection still standing"))
    _ = post(it.bo, it.id, "A new contract covers it", [1])
    expect test_tabs.becomes_true(15s, () => tab.is_visible("Every objection is defeated"))
    expect tab.is_visible("As things are, the proposal stands.")
    it.ann.send(Server.points.attack(it.id, 1, 2))
    expect test_tabs.becomes_true(15s, () => tab.is_visible("1 objection undecided"))
    expect tab.is_visible("As things are, the proposal is undecided.")
  })
}

test "each point gives the reason for its label, and the list can be narrowed" {
  play(() => {
    it = cold_store()
    tab = it.ann.open_tab("/debates/{it.id}")
    expect tab.texts(css(".reason")) == [
      "It falls to #1 and #10.",
      "It stands, since everything that attacks it is defeated.",
      "It falls to #5.",
      "It hangs on #7.",
      "It falls to #6.",
      "It stands, since nothing attacks it.",
      "It stands, since nothing attacks it.",
      "It hangs on #3.",
      "It hangs on #7.",
      "Its author withdrew it, so it no longer counts.",
      "It stands, since nothing attacks it.",
    ]
    expect tab.texts(css("#point-0 .attackers b")) == ["#1", "#2", "#3", "#10"]
    expect tab.texts(css("#point-7 .targets b")) == ["#3", "#8"]

    tab.click("Defeated 2")
    expect tab.texts(css(".point > header b")) == ["#2", "#4"]
    tab.type("Search", "contract")
    expect tab.texts(css(".point > header b")) == ["#4"]
    tab.type("Search", "weather")
    expect tab.is_visible("No point matches that.")
  })
}
