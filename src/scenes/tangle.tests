// A debate with two of everything, so that a screen can't pass by showing only the first, or by
// showing every attacker.
//
//   #1 objects, and it and #2 attack each other. #3 and #4 do too, on the side.
//   #5 objects, and falls to both #6 and #7.
//   #8 attacks #1 and #5, but is defeated by #9.
//   #9 also attacks #10, which was withdrawn.
import test_tabs { css }
import server/scenarios
import ../committee { Committee, post }
import ../main { play }
import ../points

with scenarios, test_tabs

fn tangle() -> Committee {
  it = Committee()
  targets: List<List<Int>> = [[0], [1], [], [3], [0], [5], [5], [1, 5], [8], []]
  for index, own in targets {
    _ = post(if index + 1 is 1 | 3 | 5 | 9 { it.ann } else { it.bo }, it.id, "No", own)
  }

  for (number, target) in [(1, 2), (3, 4), (9, 10)] {
    it.ann.send(Server.points.attack(it.id, number, target))
  }

  it.bo.send(Server.points.withdraw(it.id, 10))
  expect it.letters() == "uuuuudssdsw"
  it
}

test "the agenda has every deadlock, and blames only the attackers that stand" {
  play(() => {
    it = tangle()
    tab = it.chair.open_tab("/debates/{it.id}?tab=agenda")
    expect tab.texts(css(".agenda header b"))
      == ["Deadlock over an objection", "Side deadlock", "Objection awaiting a reply"]
    expect tab.texts(css(".agenda h3"))
      == ["#1 and #2 are deadlocked", "#3 and #4 are deadlocked", "No"]
    expect tab.texts(css(".downfall")) == ["fell to #6 Bo No #7 Bo No"]
    expect tab.texts(css(".verdict h2")) == ["1 objection undecided"]
  })
}

test "a member is shown every attacker that they have to answer, and no other" {
  play(() => {
    it = tangle()
    tab = it.ann.open_tab("/debates/{it.id}?tab=yours")
    expect tab.texts(css(".point > header b")) == ["Your #5", "Your #1", "Your #3"]
    expect tab.texts(css("#setback-5 .blockers b")) == ["#6", "#7"]
    expect tab.texts(css("#setback-1 .blockers b")) == ["#2"]
    tab.visit("/debates/{it.id}?point=1")
    expect tab.texts(css(".reason")) == ["It hangs on #2."]
  })
}

test "an arrow to a withdrawn point isn't drawn as one that counts" {
  play(() => {
    it = tangle()
    tab = it.bo.open_tab("/debates/{it.id}")
    expect tab.count(css(".arrow.is-standing[aria-label='#9 attacks #8']")) == 1
    expect tab.count(css(".arrow.is-withdrawn[aria-label='#9 attacks #10']")) == 1
  })
}

test "the verdict says how the proposal is faring, before and after the closing" {
  status = each("standing", "defeated", "undecided")
  play(() => {
    it = Committee()
    if status != "standing" { _ = post(it.ann, it.id, "No", [0]) }
    if status == "undecided" {
      it.ann.send(Server.points.attack(it.id, 1, post(it.bo, it.id, "Yes", [1])))
    }

    tab = it.bo.open_tab("/debates/{it.id}")
    so_far = if status == "standing" { "stands" } else { "is {status}" }
    expect tab.texts(css(".verdict p")) == ["As things are, the proposal {so_far}."]
    it.close()
    tab.reload()
    expect tab.texts(css(".verdict p")) == ["The proposal goes to the meeting {status}."]
  })
}
