// What someone has written in a dialog is never lost without a word.
import test_tabs { BrowserTab, css }
import server/scenarios { wait }
import ../account { sign_in_by_form }
import ../committee { Committee, open_debate, post }
import ../main { play }
import ../people { invited }
import ./one_objection { one_objection }

with scenarios, test_tabs

// Add a row for each dialog that has room for more than a line.
table Writing | button: Str          | field: Str {
  point       | "Raise an objection" | "Reasons and evidence"
  remarks     | "Close debate"       | "Closing remarks, if any"
}

type Slip = escape | reload | back

fn slip_up(tab: BrowserTab, slip: Slip) {
  match slip {
    :escape => tab.press("escape")
    :reload => tab.reload()
    :back => {
      tab.back()
      tab.forward()
    }
  }

  wait(5s)
}

test "after a slip of the hand, what was written is in its field or quoted" {
  play(() => {
    (writing, slip) = (Writing.all[each(0..Writing.all.size)], Slip.all[each(0..Slip.all.size)])
    it = Committee()
    tab = it.chair.open_tab("/")
    tab.click("Cold store")
    tab.click(writing.button)
    tab.type(writing.field, "Please bring the contract.")
    slip_up(tab, slip)
    if tab.is_visible("Keep writing") { tab.click("Keep writing") }
    if not tab.is_visible(writing.field) { tab.click(writing.button) }
    expect tab.screen().contains("Please bring the contract.")
  })
}

const remarks = "Please bring the contract."

// Mei has written her remarks, and left the dialog.
fn remarks_left(it: Committee) -> BrowserTab {
  tab = it.chair.open_tab("/debates/{it.id}")
  tab.click("Close debate")
  tab.type("Closing remarks, if any", remarks)
  if each(true, false) { tab.press("escape") } else { tab.click("Keep it open") }
  tab
}

test "closing remarks outlast their dialog, and then a reload or a visit to another screen" {
  play(() => {
    it = one_objection()
    tab = remarks_left(it)
    if each(true, false) {
      tab.reload()
    } else {
      tab.click("Debates")
      tab.back()
    }

    tab.click("Close debate")
    expect tab.value("Closing remarks, if any") == remarks
    tab.click("Close it for good")
    expect it.debate().closing?.remarks == remarks
    tab.reload()
    expect tab.screen().split_text(remarks).list().size == 2  // They're only in the closing.
  })
}

test "closing remarks aren't shown in another debate, or to a deputy who signs in on that tab" {
  play(() => {
    (it, _) = (one_objection(), invited("Di", :chair))
    _ = open_debate(it.chair, [], title: "Ferry")
    tab = remarks_left(it)
    tab.click("Debates")
    tab.click("Ferry")
    tab.click("Close debate")
    expect not tab.screen().contains(remarks)

    tab.click("Keep it open")
    tab.click("Sign out")
    sign_in_by_form(tab, "di", "a-password")
    tab.click("Cold store")
    tab.click("Close debate")
    expect not tab.screen().contains(remarks)
  })
}

test "a rebuttal that's left by Back is there when its dialog next opens, until it's posted" {
  play(() => {
    it = one_objection()
    _ = post(it.bo, it.id, "A contract is expected", [1])
    tab = it.ann.open_tab("/")
    tab.click("Cold store")
    tab.click("Your points 1")
    tab.click("Rebut #2")
    tab.type("Reasons and evidence", "I rang the customer.")
    tab.back()
    tab.click("Cold store")
    expect tab.texts(css("dialog h2")) == ["Rebut #2"]
    expect tab.value("Reasons and evidence") == "I rang the customer."

    tab.type("Your point, in one line", "It isn't")
    tab.click("Post")
    expect it.debate().argument.points[3].wording.detail == "I rang the customer."
    tab.click("All points")
    for button in ["Rebut #2", "Raise an objection"] {
      tab.click(button)
      expect tab.value("Your point, in one line") == "" and tab.value("Reasons and evidence") == ""
      tab.click("Cancel")
    }
  })
}
