// What someone has written in a dialog is never lost without a word.
import test_tabs { BrowserTab }
import server/scenarios { wait }
import ../committee { Committee }
import ../main { play }

with scenarios, test_tabs

// Add a row for each dialog that has room for more than a line.
table Writing | button: Str          | field: Str {
  point       | "Raise an objection" | "Reasons and evidence"
  remarks     | "Close debate"       | "Closing remarks, if any"
}

type Slip = escape | reload | back

fn slip_up(tab: BrowserTab, slip: Slip) {
  match slip {
    :escape => tab.press("escape")
    :reload => tab.reload()
    :back => {
      tab.back()
      tab.forward()
    }
  }

  wait(5s)
}

test "after a slip of the hand, what was written is in its field or quoted" {
  play(() => {
    (writing, slip) = (Writing.all[each(0..Writing.all.size)], Slip.all[each(0..Slip.all.size)])
    it = Committee()
    tab = it.chair.open_tab("/")
    tab.click("Cold store")
    tab.click(writing.button)
    tab.type(writing.field, "Please bring the contract.")
    slip_up(tab, slip)
    if tab.is_visible("Keep writing") { tab.click("Keep writing") }
    if not tab.is_visible(writing.field) { tab.click(writing.button) }
    expect tab.screen().contains("Please bring the contract.")
  })
}
