// What each member still needs to answer, through the page.
import test_tabs { BrowserTab, css }
import server/scenarios
import ../helpers/committee { Committee, post }
import ../helpers/samples { cold_store }
import ../main { play }

with scenarios, test_tabs

fn blockers(tab: BrowserTab, number: Int, title: Str) -> List<Text> {
  tab.texts(css("#setback-{number} [aria-label='{title}'] b"))
}

test "each member sees which of their own points have fallen, and to what" {
  play(() => {
    it = cold_store()
    ann = it.ann.open_tab("/debates/{it.id}?tab=yours")
    expect ann.texts(css(".point > header b")) == ["Your #2", "Your #7"]
    expect blockers(ann, 2, "Fell to") == ["#5"] and blockers(ann, 7, "Hangs on") == ["#3"]
    expect ann.texts(css(".yours-standing b")) == ["#1", "#6"]
    expect ann.texts(css("[role=tab][aria-selected=true] .badge")) == ["2"]

    bo = it.bo.open_tab("/debates/{it.id}?tab=yours")
    expect bo.texts(css(".point > header b")) == ["Your #4", "Your #3"]
    expect blockers(bo, 4, "Fell to") == ["#6"] and bo.texts(css(".yours-withdrawn b")) == ["#9"]

    chair = it.chair.open_tab("/debates/{it.id}?tab=yours")
    expect chair.texts(css(".point > header b")) == ["Your #8"]
  })
}

test "a member is warned of an attacker that would come back, and answers both" {
  play(() => {
    it = Committee()
    tab = it.ann.open_tab("/debates/{it.id}?tab=yours")
    expect tab.is_visible("You haven't posted a point in this debate.")
    _ = post(it.ann, it.id, "Cash flow is thin", [0])
    _ = post(it.bo, it.id, "The parent will lend", [1])
    _ = post(it.chair, it.id, "No loan is needed, from anyone", [1, 2])
    expect test_tabs.becomes_true(15s, () => blockers(tab, 1, "Fell to") == ["#3"])
    expect blockers(tab, 1, "Rebutting that would revive") == ["#2"]

    for number in [3, 2] {
      tab.click("Rebut #{number}")
      tab.type("Your point, in one line", "The accounts say otherwise")
      tab.click("Post")
    }

    expect tab.is_visible("None of your points is defeated or undecided.")
    expect tab.count(css("[role=tab][aria-selected=true] .badge")) == 0
  })
}
