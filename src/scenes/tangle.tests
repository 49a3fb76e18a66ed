// Screens that have two of everything to show.
import test_tabs { css }
import server/scenarios
import ../helpers/committee { Committee, post }
import ../helpers/samples { tangle }
import ../helpers/screens { open_agenda }
import ../main { play }
import ../points

with scenarios, test_tabs

test "the agenda has every deadlock, and blames only the attackers that stand" {
  play(() => {
    it = tangle()
    tab = open_agenda(it)
    expect tab.texts(css(".agenda header b"))
      == ["Deadlock over an objection", "Side deadlock", "Objection awaiting a reply"]
    expect tab.texts(css(".agenda h3"))
      == ["#1 and #2 are deadlocked", "#3 and #4 are deadlocked", "No"]
    expect tab.texts(css(".downfall")) == ["fell to #6 Bo No #7 Bo No"]
    expect tab.texts(css(".verdict h2")) == ["1 objection undecided"]
  })
}

test "a member is shown every attacker that they have to answer, and no other" {
  play(() => {
    it = tangle()
    tab = it.ann.open_tab("/debates/{it.id}?tab=yours")
    expect tab.texts(css(".point > header b")) == ["Your #5", "Your #1", "Your #3"]
    expect tab.texts(css("#setback-5 .blockers b")) == ["#6", "#7"]
    expect tab.texts(css("#setback-1 .blockers b")) == ["#2"]
    tab.visit("/debates/{it.id}?point=1")
    expect tab.texts(css(".reason")) == ["It hangs on #2."]
  })
}

test "an arrow to a withdrawn point isn't drawn as one that counts" {
  play(() => {
    it = tangle()
    tab = it.bo.open_tab("/debates/{it.id}")
    expect tab.count(css(".arrow.is-standing[aria-label='#9 attacks #8']")) == 1
    expect tab.count(css(".arrow.is-withdrawn[aria-label='#9 attacks #10']")) == 1
  })
}

test "the verdict says how the proposal is faring, before and after the closing" {
  status = each("standing", "defeated", "undecided")
  play(() => {
    it = Committee()
    if status != "standing" { _ = post(it.ann, it.id, "No", [0]) }
    if status == "undecided" {
      it.ann.send(Server.points.attack(it.id, 1, post(it.bo, it.id, "Yes", [1])))
    }

    tab = it.bo.open_tab("/debates/{it.id}")
    so_far = if status == "standing" { "stands" } else { "is {status}" }
    expect tab.texts(css(".verdict p")) == ["As things are, the proposal {so_far}."]
    it.close()
    tab.reload()
    expect tab.texts(css(".verdict p")) == ["The proposal goes to the meeting {status}."]
  })
}
