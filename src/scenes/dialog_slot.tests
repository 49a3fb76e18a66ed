// The dialogs that buttons all over a debate's screen can open.
import test_tabs { BrowserTab, css }
import server/scenarios
import ../helpers/committee { Committee, post }
import ../helpers/samples { one_objection }
import ../main { play }

with scenarios, test_tabs

// Ann's #1 has fallen to Bo's #2 in both Cold store and Ferry. Her tab is on the list of debates.
fn fallen_twice() -> (Committee, Committee, BrowserTab) {
  it = one_objection()
  ferry = it.in_new_debate("Ferry")
  _ = post(it.ann, ferry.id, "The ferry is too old", [0])
  for id in [copy it.id, copy ferry.id] { _ = post(it.bo, id, "A contract is expected", [1]) }
  tab = it.ann.open_tab("/")
  (it, ferry, tab)
}

fn press_in_all_points(tab: BrowserTab, debate: Str, button: Str) {
  tab.click(debate)
  tab.click("All points")
  tab.click(button)
}

test "a dialog that's left by Back isn't open in another debate, and still is in its own" {
  play(() => {
    (it, ferry, tab) = fallen_twice()
    (button, heading, quoted) = each<(Str, Str, Str)>(
      ("Accept the rebuttals of #1", "Accept the rebuttals of #1?", "Cash flow is thin"),
      ("Contest the rebuttals of #1", "Contest the rebuttals of #1", "Cash flow is thin"),
      ("Rebut #2", "Rebut #2", "A contract is expected"),
    )
    press_in_all_points(tab, "Cold store", button)
    tab.back()
    tab.click("Ferry")
    expect tab.texts(css("h1")) == ["Ferry"] and tab.count(css("dialog")) == 0

    tab.back()
    tab.click("Cold store")
    expect tab.texts(css("dialog h2")) == [Text(heading)] and tab.has_text(css("dialog"), quoted)
    expect it.debate().moves.size == 2 and ferry.debate().moves.size == 2
  })
}

test "it stays open while another kind is used in another debate, but not its own kind" {
  play(() => {
    (_, _, tab) = fallen_twice()
    buttons = ["Accept the rebuttals of #1", "Contest the rebuttals of #1", "Rebut #2"]
    (first, second) = (buttons[each(0..3)], buttons[each(0..3)])
    press_in_all_points(tab, "Cold store", first)
    tab.back()
    press_in_all_points(tab, "Ferry", second)
    tab.click("Cancel")
    tab.back()
    tab.click("Cold store")
    expect tab.count(css("dialog")) == if first == second { 0 } else { 1 }
  })
}
