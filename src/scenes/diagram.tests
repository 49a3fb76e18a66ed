// What the diagram draws, and narrowing it.
import test_tabs { css }
import server/scenarios
import ../helpers/committee { Committee, post }
import ../helpers/samples { accept_one_and_contest_two, cold_store, tangle, two_objections }
import ../main { play }

with scenarios, test_tabs

test "the diagram has a card for each point, and an arrow for each attack" {
  play(() => {
    it = cold_store()
    tab = it.ann.open_tab("/debates/{it.id}")
    expect tab.texts(css(".node.is-standing b")) == ["#1", "#5", "#6", "#10"]
    expect tab.texts(css(".node.is-defeated b")) == ["The proposal", "#2", "#4"]
    expect tab.texts(css(".node.is-undecided b")) == ["#3", "#7", "#8"]
    expect tab.texts(css(".node.is-withdrawn b")) == ["#9"]

    arrows: [(Str, Str)] = [
      ("#1 attacks the proposal", "standing"),
      ("#2 attacks the proposal", "defeated"),
      ("#3 attacks the proposal", "undecided"),
      ("#3 attacks #7", "undecided"),
      ("#4 attacks #1", "defeated"),
      ("#5 attacks #2", "standing"),
      ("#6 attacks #4", "standing"),
      ("#7 attacks #3", "undecided"),
      ("#7 attacks #8", "undecided"),
      ("#9 used to attack the proposal", "withdrawn"),
      ("#10 attacks the proposal", "standing"),
    ]
    expect tab.count(css(".arrow")) == arrows.size
    for (name, status) in arrows {
      expect tab.count(css(".arrow.is-{status}[aria-label='{name}']")) == 1
    }
  })
}

// Cards are 180 by 88, and the first is at 20, 20. The gaps between them are 54 across and 18 down.
test "an arrow is drawn from the attacker's card, with its head on the target's" {
  play(() => {
    it = Committee()
    for target in [0, 1, 0] { _ = post(it.ann, it.id, "No", [target]) }
    tab = it.ann.open_tab("/debates/{it.id}")
    expect tab.texts(css("[x='254'][y='20'] b")) == ["#1"]
    expect tab.texts(css("[x='488'][y='20'] b")) == ["#2"]
    expect tab.texts(css("[x='254'][y='126'] b")) == ["#3"]
    arrow: Str = "[aria-label='#2 attacks #1']"
    expect tab.attribute(css("{arrow} .line"), "d") == "M488 64C465 64 465 64 443 64"
    expect tab.attribute(css("{arrow} .head"), "d") == "M434 64L443 59V69Z"
  })
}

test "an arrow to a withdrawn point isn't drawn as one that counts" {
  play(() => {
    it = tangle()
    tab = it.bo.open_tab("/debates/{it.id}")
    expect tab.count(css(".arrow.is-standing[aria-label='#9 attacks #8']")) == 1
    expect tab.count(css(".arrow.is-withdrawn[aria-label='#9 attacks #10']")) == 1
  })
}

test "the diagram is narrowed to one point and whatever attacks that, and widened again" {
  play(() => {
    it = two_objections()
    accept_one_and_contest_two(it)
    _ = post(it.cy, it.id, "That contract was canceled", [3])
    tab = it.ann.open_tab("/debates/{it.id}?point=1")
    tab.click("Narrow to #1")
    _ = post(it.bo, it.id, "It was renewed", [4])
    expect test_tabs.becomes_true(15s, () => tab.texts(css(".node b")) == ["#1", "#3", "#4", "#5"])
    expect tab.texts(css(".node.is-defeated b")) == ["#1", "#4"]
    expect tab.texts(css(".node.is-standing b")) == ["#3", "#5"]
    expect tab.count(css(".arrow")) == 3 and tab.count(css("[aria-label='#5 attacks #4']")) == 1

    // Reading another card leaves it as it is.
    tab.click("#4, defeated: That contract was canceled")
    expect tab.texts(css(".point > header b")) == ["#4"] and tab.count(css(".node")) == 4
    tab.click("Narrow to #4")
    expect tab.texts(css(".node b")) == ["#4", "#5"]
    tab.click("Show all points")
    expect tab.count(css(".node")) == 6 and tab.count(css(".arrow")) == 6
  })
}

test "in a real browser, the frame that pans the diagram lets a click through to a card" {
  test_tabs.browser_only()
  play(() => {
    it = cold_store()
    tab = it.ann.open_tab("/debates/{it.id}")
    tab.point_at("#5, standing: It was revalued in January at $3.9m", 20.0, 20.0)
    tab.pointer_down()
    tab.pointer_up()
    expect tab.texts(css(".point > header b")) == ["#5"]
  })
}
