// The verdict at the top of a debate.
import test_tabs { css }
import server/scenarios
import ../helpers/committee { Committee, post }
import ../helpers/samples { cold_store }
import ../main { play }
import ../points

with scenarios, test_tabs

test "the verdict counts objections, and the figures count every point" {
  play(() => {
    it = cold_store()
    tab = it.ann.open_tab("/debates/{it.id}")
    expect tab.is_visible("2 objections still standing")
    expect tab.is_visible("As things are, the proposal is defeated.")
    expect tab.texts(css(".verdict figcaption")) == ["All points, not just objections"]
    expect tab.texts(css(".verdict dt")) == ["Standing", "Undecided", "Defeated"]
    expect tab.texts(css(".verdict dd")) == ["4", "3", "2"]
  })
}

test "the verdict follows other people's moves" {
  play(() => {
    it = Committee()
    tab = it.chair.open_tab("/debates/{it.id}")
    expect tab.is_visible("No objections")
    _ = post(it.ann, it.id, "Cash flow is thin", [0])
    expect test_tabs.becomes_true(15s, () => tab.is_visible("1 objection still standing"))
    _ = post(it.bo, it.id, "A new contract covers it", [1])
    expect test_tabs.becomes_true(15s, () => tab.is_visible("Every objection is defeated"))
    expect tab.is_visible("As things are, the proposal stands.")
    it.ann.send(Server.points.attack(it.id, 1, 2))
    expect test_tabs.becomes_true(15s, () => tab.is_visible("1 objection undecided"))
    expect tab.is_visible("As things are, the proposal is undecided.")
  })
}

test "the verdict says how the proposal is faring, before and after the closing" {
  status = each("standing", "defeated", "undecided")
  play(() => {
    it = Committee()
    if status != "standing" { _ = post(it.ann, it.id, "No", [0]) }
    if status == "undecided" {
      it.ann.send(Server.points.attack(it.id, 1, post(it.bo, it.id, "Yes", [1])))
    }

    tab = it.bo.open_tab("/debates/{it.id}")
    so_far = if status == "standing" { "stands" } else { "is {status}" }
    expect tab.texts(css(".verdict p")) == ["As things are, the proposal {so_far}."]
    it.close()
    tab.reload()
    expect tab.texts(css(".verdict p")) == ["The proposal goes to the meeting {status}."]
  })
}
