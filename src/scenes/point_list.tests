// All points, and each point's card.
import test_tabs { css }
import server/scenarios
import ../helpers/samples { cold_store }
import ../main { play }

with scenarios, test_tabs

test "each point gives the reason for its label, and the list can be narrowed" {
  play(() => {
    it = cold_store()
    tab = it.ann.open_tab("/debates/{it.id}?tab=points")
    expect tab.texts(css(".reason")) == [
      "It falls to #1 and #10.",
      "It stands, since everything that attacks it is defeated.",
      "It falls to #5.",
      "It hangs on #7.",
      "It falls to #6.",
      "It stands, since nothing attacks it.",
      "It stands, since nothing attacks it.",
      "It hangs on #3.",
      "It hangs on #7.",
      "Its author withdrew it, so it no longer counts.",
      "It stands, since nothing attacks it.",
    ]
    expect tab.texts(css(".point .badge.label")).map(title => Text(title[..1])).join("")
      == "DSDUDSSUUWS"
    expect tab.texts(css("#point-0 .attackers .is-standing b")) == ["#1", "#10"]
    expect tab.texts(css("#point-0 .attackers b")) == ["#1", "#2", "#3", "#10"]
    expect tab.texts(css("#point-7 .targets b")) == ["#3", "#8"]

    tab.click("Defeated 2")
    expect tab.texts(css(".point > header b")) == ["#2", "#4"]
    tab.type("Search", "contract")
    expect tab.texts(css(".point > header b")) == ["#4"]
    tab.type("Search", "weather")
    expect tab.is_visible("No point matches that.")
  })
}
