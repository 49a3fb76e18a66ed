// The chair's agenda, through the page.
import test_tabs { css }
import server/scenarios
import ../committee { Committee, post }
import ../main { play }
import ./cold_store { cold_store }

with scenarios, test_tabs

test "the agenda has the standing objections and the deadlocks, and says what's settled" {
  play(() => {
    it = cold_store()
    tab = it.chair.open_tab("/debates/{it.id}?tab=agenda")
    expect tab.is_visible("Agenda: 3 unresolved disputes")
    expect tab.texts(css("[role=tab][aria-selected=true] .badge")) == ["3"]
    expect tab.texts(css(".agenda h3")) == [
      "Cash flow won't cover the repayments",
      "Energy costs aren't hedged",
      "#3 and #7 are deadlocked",
    ]
    expect tab.texts(css(".agenda .downfall")) == ["fell to #6"]
    expect tab.count(css(".agenda .reason", text: "Nobody has answered it.")) == 1
    expect tab.is_visible("Deadlock over an objection")
      and tab.is_visible("Bo Lindqvist and Ann Okafor")
    expect tab.texts(css(".circle b")) == ["#3", "#7"] and tab.texts(css(".waiting b")) == ["#8"]
    expect tab.texts(css(".settled b")) == ["#2"]
    expect tab.texts(css(".settled .downfall")) == ["fell to #5"]
    expect tab.is_visible("Not heard from: Cy Romero.")
  })
}

test "an agenda with nothing on it says so" {
  play(() => {
    it = Committee()
    _ = post(it.ann, it.id, "Cash flow is thin", [0])
    _ = post(it.bo, it.id, "A new contract covers it", [1])
    tab = it.chair.open_tab("/debates/{it.id}?tab=agenda")
    expect tab.is_visible("No objection is standing, and no point is undecided.")
  })
}
