// Reading a debate, through the page.
import test_tabs { css }
import server/scenarios
import ../helpers/committee { Committee, post }
import ../helpers/samples { accept_one_and_contest_two, cold_store, two_objections }
import ../main { play }
import ../points

with scenarios, test_tabs

test "the verdict counts objections, and the figures count every point" {
  play(() => {
    it = cold_store()
    tab = it.ann.open_tab("/debates/{it.id}")
    expect tab.is_visible("2 objections still standing")
    expect tab.is_visible("As things are, the proposal is defeated.")
    expect tab.texts(css(".verdict figcaption")) == ["All points, not just objections"]
    expect tab.texts(css(".verdict dt")) == ["Standing", "Undecided", "Defeated"]
    expect tab.texts(css(".verdict dd")) == ["4", "3", "2"]
  })
}

test "the verdict follows other people's moves" {
  play(() => {
    it = Committee()
    tab = it.chair.open_tab("/debates/{it.id}")
    expect tab.is_visible("No objections")
    _ = post(it.ann, it.id, "Cash flow is thin", [0])
    expect test_tabs.becomes_true(15s, () => tab.is_visible("1 objection still standing"))
    _ = post(it.bo, it.id, "A new contract covers it", [1])
    expect test_tabs.becomes_true(15s, () => tab.is_visible("Every objection is defeated"))
    expect tab.is_visible("As things are, the proposal stands.")
    it.ann.send(Server.points.attack(it.id, 1, 2))
    expect test_tabs.becomes_true(15s, () => tab.is_visible("1 objection undecided"))
    expect tab.is_visible("As things are, the proposal is undecided.")
  })
}

test "each point gives the reason for its label, and the list can be narrowed" {
  play(() => {
    it = cold_store()
    tab = it.ann.open_tab("/debates/{it.id}?tab=points")
    expect tab.texts(css(".reason")) == [
      "It falls to #1 and #10.",
      "It stands, since everything that attacks it is defeated.",
      "It falls to #5.",
      "It hangs on #7.",
      "It falls to #6.",
      "It stands, since nothing attacks it.",
      "It stands, since nothing attacks it.",
      "It hangs on #3.",
      "It hangs on #7.",
      "Its author withdrew it, so it no longer counts.",
      "It stands, since nothing attacks it.",
    ]
    expect tab.texts(css(".point .badge.label")).map(title => Text(title[..1])).join("")
      == "DSDUDSSUUWS"
    expect tab.texts(css("#point-0 .attackers .is-standing b")) == ["#1", "#10"]
    expect tab.texts(css("#point-0 .attackers b")) == ["#1", "#2", "#3", "#10"]
    expect tab.texts(css("#point-7 .targets b")) == ["#3", "#8"]

    tab.click("Defeated 2")
    expect tab.texts(css(".point > header b")) == ["#2", "#4"]
    tab.type("Search", "contract")
    expect tab.texts(css(".point > header b")) == ["#4"]
    tab.type("Search", "weather")
    expect tab.is_visible("No point matches that.")
  })
}

test "the diagram has a card for each point, and an arrow for each attack" {
  play(() => {
    it = cold_store()
    tab = it.ann.open_tab("/debates/{it.id}")
    expect tab.texts(css(".node.is-standing b")) == ["#1", "#5", "#6", "#10"]
    expect tab.texts(css(".node.is-defeated b")) == ["The proposal", "#2", "#4"]
    expect tab.texts(css(".node.is-undecided b")) == ["#3", "#7", "#8"]
    expect tab.texts(css(".node.is-withdrawn b")) == ["#9"]

    arrows: [(Str, Str)] = [
      ("#1 attacks the proposal", "standing"),
      ("#2 attacks the proposal", "defeated"),
      ("#3 attacks the proposal", "undecided"),
      ("#3 attacks #7", "undecided"),
      ("#4 attacks #1", "defeated"),
      ("#5 attacks #2", "standing"),
      ("#6 attacks #4", "standing"),
      ("#7 attacks #3", "undecided"),
      ("#7 attacks #8", "undecided"),
      ("#9 used to attack the proposal", "withdrawn"),
      ("#10 attacks the proposal", "standing"),
    ]
    expect tab.count(css(".arrow")) == arrows.size
    for (name, status) in arrows {
      expect tab.count(css(".arrow.is-{status}[aria-label='{name}']")) == 1
    }
  })
}

// Cards are 180 by 88, and the first is at 20, 20. The gaps between them are 54 across and 18 down.
test "an arrow is drawn from the attacker's card, with its head on the target's" {
  play(() => {
    it = Committee()
    for target in [0, 1, 0] { _ = post(it.ann, it.id, "No", [target]) }
    tab = it.ann.open_tab("/debates/{it.id}")
    expect tab.texts(css("[x='254'][y='20'] b")) == ["#1"]
    expect tab.texts(css("[x='488'][y='20'] b")) == ["#2"]
    expect tab.texts(css("[x='254'][y='126'] b")) == ["#3"]
    arrow: Str = "[aria-label='#2 attacks #1']"
    expect tab.attribute(css("{arrow} .line"), "d") == "M488 64C465 64 465 64 443 64"
    expect tab.attribute(css("{arrow} .head"), "d") == "M434 64L443 59V69Z"
  })
}

test "a card or a link selects its point, and a number that isn't there selects the proposal" {
  play(() => {
    it = cold_store()
    tab = it.ann.open_tab("/debates/{it.id}?point=99")
    expect tab.texts(css(".point > header b")) == ["The proposal"]
    tab.click("#4, defeated: The new contract adds $400k a year")
    expect tab.is_visible("That lifts cover to 1.4x.") and tab.address().ends_with("?point=4")
    tab.click(css(".attackers a"))
    expect tab.texts(css(".node[aria-pressed=true] b")) == ["#6"]
  })
}

test "the diagram is narrowed to one point and whatever attacks that, and widened again" {
  play(() => {
    it = two_objections()
    accept_one_and_contest_two(it)
    _ = post(it.cy, it.id, "That contract was canceled", [3])
    tab = it.ann.open_tab("/debates/{it.id}?point=1")
    tab.click("Narrow to #1")
    _ = post(it.bo, it.id, "It was renewed", [4])
    expect test_tabs.becomes_true(15s, () => tab.texts(css(".node b")) == ["#1", "#3", "#4", "#5"])
    expect tab.texts(css(".node.is-defeated b")) == ["#1", "#4"]
    expect tab.texts(css(".node.is-standing b")) == ["#3", "#5"]
    expect tab.count(css(".arrow")) == 3 and tab.count(css("[aria-label='#5 attacks #4']")) == 1

    // Reading another card leaves it as it is.
    tab.click("#4, defeated: That contract was canceled")
    expect tab.texts(css(".point > header b")) == ["#4"] and tab.count(css(".node")) == 4
    tab.click("Narrow to #4")
    expect tab.texts(css(".node b")) == ["#4", "#5"]
    tab.click("Show all points")
    expect tab.count(css(".node")) == 6 and tab.count(css(".arrow")) == 6
  })
}

test "in a real browser, the frame that pans the diagram lets a click through to a card" {
  test_tabs.browser_only()
  play(() => {
    it = cold_store()
    tab = it.ann.open_tab("/debates/{it.id}")
    tab.point_at("#5, standing: It was revalued in January at $3.9m", 20.0, 20.0)
    tab.pointer_down()
    tab.pointer_up()
    expect tab.texts(css(".point > header b")) == ["#5"]
  })
}
