// All points, and each point's card.
import test_tabs { BrowserTab, css }
import server/scenarios
import ../helpers/committee { post }
import ../helpers/samples { cold_store, one_objection }
import ../helpers/screens { items }
import ../main { play }
import ../points

with scenarios, test_tabs

test "each point gives the reason for its label, and the list can be narrowed" {
  play(() => {
    it = cold_store()
    tab = it.ann.open_tab("/debates/{it.id}?tab=points")
    expect tab.texts(css(".reason")) == [
      "It falls to #1 and #10.",
      "It stands, since everything that attacks it is defeated.",
      "It falls to #5.",
      "It hangs on #7.",
      "It falls to #6.",
      "It stands, since nothing attacks it.",
      "It stands, since nothing attacks it.",
      "It hangs on #3.",
      "It hangs on #7.",
      "Its author withdrew it, so it no longer counts.",
      "It stands, since nothing attacks it.",
    ]
    expect tab.texts(css(".point .badge.label")).map(title => Text(title[..1])).join("")
      == "DSDUDSSUUWS"
    expect tab.texts(css("#point-0 .attackers .is-standing b")) == ["#1", "#10"]
    expect tab.texts(css("#point-0 .attackers b")) == ["#1", "#2", "#3", "#10"]
    expect tab.texts(css("#point-7 .targets b")) == ["#3", "#8"]

    tab.click("Defeated 2")
    expect tab.texts(css(".point > header b")) == ["#2", "#4"]
    tab.type("Search", "contract")
    expect tab.texts(css(".point > header b")) == ["#4"]
    tab.type("Search", "weather")
    expect tab.is_visible("No point matches that.")
  })
}

fn listed(tab: BrowserTab) -> List<Text> { tab.texts(css(".point > header b")) }

test "a withdrawn rebuttal is no longer an attacker or an answer, but its author was heard from" {
  play(() => {
    it = one_objection()
    it.bo.send(Server.points.withdraw(it.id, post(it.bo, it.id, "A contract is expected", [1])))
    tab = it.chair.open_tab("/debates/{it.id}?tab=points")
    expect tab.texts(css("#point-1 h4")) == ["Attacks"]
    expect tab.count(css("#point-1 .attackers")) == 0

    tab.click("Withdrawn 1")
    expect listed(tab) == ["#2"] and tab.count(css(".point button")) == 0
    expect tab.texts(css(".point h4")) == ["Used to attack"]
    expect tab.texts(css(".targets b")) == ["#1"]

    tab.click("Agenda 1")
    expect items(tab) == ["Standing objection: #1, Ann"]
    expect tab.texts(css(".agenda .reason")) == ["Nobody has answered it."]
    expect tab.is_visible("Not heard from: Mei and Cy.")
  })
}

test "blank reasons get no paragraph, and a search goes by number, author, headline or reasons" {
  play(() => {
    it = one_objection()
    _ = post(it.bo, it.id, "The contract is signed", [1], detail: "I rang the customer.")
    _ = post(it.cy, it.id, "The valuation is old", [0], detail: "   ")
    tab = it.chair.open_tab("/debates/{it.id}?tab=points")
    expect tab.texts(css("#point-2 .prose")) == ["I rang the customer."]
    expect listed(tab).has("#3") and tab.count(css("#point-3 .prose")) == 0
    for (search, found) in [
      ("CUSTOMER", "#2"), ("ann", "#1"), ("#3", "#3"), (" valuation ", "#3"),
    ] {
      tab.type("Search", search)
      expect listed(tab) == [Text(found)]
    }
  })
}
