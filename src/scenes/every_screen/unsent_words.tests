// What someone has written in a dialog is never lost without a word.
import test_tabs { BrowserTab, css, role }
import server/scenarios { wait }
import ../../account { sign_in_by_form }
import ../../chair
import ../../helpers/committee { Committee, open_debate, post }
import ../../helpers/samples { one_objection }
import ../../main { play }
import ../../people { id_of, invited }
import ../../points

with scenarios, test_tabs

// Add a row for each dialog that has words to type. The buttons are all in All points.
table Writing | button: Str                   | field: Str {
  point       | "Raise an objection"          | "Reasons and evidence"
  rebuttal    | "Rebut #2"                    | "Your point, in one line"
  reason      | "Contest the rebuttals of #1" | "Your reason, in one line"
  remarks     | "Close debate"                | "Closing remarks, if any"
}

// Each of these starts and ends in Cold store, with the list of debates one step back.
type Slip = escape | reload | back | link | other_debate | new_move | sign_out | deputy | reopen
type Slips = List<Slip> where it.size <= 5

const words = "Please bring the contract."

// In Cold store and in Ferry, Mei's #1 has fallen to Bo's #2. Di is a deputy, and has a seat too.
fn two_debates() -> Committee {
  (it, (_, di_id)) = (Committee(), invited("Di", :chair))
  for id in [copy it.id, it.in_new_debate("Ferry").id] {
    it.chair.send(Server.chair.seat(id, di_id))
    _ = post(it.bo, id, "A contract is expected", [post(it.chair, id, "Cash flow is thin", [0])])
  }

  it
}

fn open_dialog(tab: BrowserTab, writing: Writing) {
  if tab.count(css("dialog")) > 0 { return }
  tab.click("All points")
  tab.click(writing.button)
}

fn sign_in_as(tab: BrowserTab, name: Str) {
  tab.back()
  tab.click("Sign out")
  sign_in_by_form(tab, name, "a-password")
  tab.click("Cold store")
}

fn slip_up(it: Committee, tab: BrowserTab, writing: Writing, slip: Slip) {
  match slip {
    :escape => {
      tab.press("escape")
      if tab.is_visible("Keep writing") { tab.click("Keep writing") }
    }
    :reload => tab.reload()
    :back => {
      tab.back()
      tab.forward()
    }
    :link => {
      tab.back()
      tab.click("Cold store")
    }
    :other_debate => {
      tab.back()
      tab.click("Ferry")
      open_dialog(tab, writing)
      expect not tab.screen().contains(words)
      tab.back()
      tab.click("Cold store")
    }
    :new_move => _ = post(it.ann, it.id, "The valuation is old", [0])
    :sign_out => sign_in_as(tab, "mei")
    :deputy => {
      sign_in_as(tab, "di")
      if writing is not :reason { open_dialog(tab, writing) }
      expect not tab.screen().contains(words)
      sign_in_as(tab, "mei")
    }
    :reopen => open_dialog(tab, writing)
  }

  wait(5s)
}

fn check_words_outlast(writing: Writing, slips: [Slip]) {
  it = two_debates()
  tab = it.chair.open_tab("/")
  tab.click("Cold store")
  open_dialog(tab, writing)
  tab.type(writing.field, words)
  for slip in slips { slip_up(it, tab, writing, slip) }
  open_dialog(tab, writing)
  expect tab.value(writing.field) == words
}

test "after a slip of the hand, what was written is back in its field" {
  set_time_limit(5m)
  play(() => {
    (writing, slip) = (Writing.all[each(0..Writing.all.size)], Slip.all[each(0..Slip.all.size)])
    check_words_outlast(writing, [slip])
  })
}

test "after any run of slips, what was written is back in its field" (
  writing: Writing,
  slips: Slips,
) {
  set_time_limit(5m)
  play(() => check_words_outlast(writing, slips))
}

// Mei has written her remarks, may have been stopped by a new move, and has left the dialog.
fn remarks_left(it: Committee) -> BrowserTab {
  tab = it.chair.open_tab("/debates/{it.id}")
  tab.click("Close debate")
  tab.type("Closing remarks, if any", words)
  if each(false, true) {
    _ = post(it.bo, it.id, "A contract is expected", [1])
    wait(5s)
    tab.click("Close it for good")
    expect it.debate().closing is none
  }

  if each(true, false) { tab.press("escape") } else { tab.click("Keep it open") }
  tab
}

test "closing remarks outlast their dialog, and then a reload or a visit to another screen" {
  play(() => {
    it = one_objection()
    tab = remarks_left(it)
    if each(true, false) {
      tab.reload()
    } else {
      tab.click("Debates")
      tab.back()
    }

    tab.click("Close debate")
    expect tab.value("Closing remarks, if any") == words
    tab.click("Close it for good")
    expect it.debate().closing?.remarks == words
    tab.reload()
    expect tab.screen().split_text(words).list().size == 2  // They're only in the closing.
  })
}

test "closing remarks aren't shown in another debate, or to a deputy who signs in on that tab" {
  play(() => {
    (it, _) = (one_objection(), invited("Di", :chair))
    _ = open_debate(it.chair, [], title: "Ferry")
    tab = remarks_left(it)
    tab.click("Debates")
    tab.click("Ferry")
    tab.click("Close debate")
    expect not tab.screen().contains(words)

    tab.click("Keep it open")
    tab.click("Sign out")
    sign_in_by_form(tab, "di", "a-password")
    tab.click("Cold store")
    tab.click("Close debate")
    expect not tab.screen().contains(words)
  })
}

test "a rebuttal that's left by Back is there when its dialog next opens, until it's posted" {
  play(() => {
    it = one_objection()
    _ = post(it.bo, it.id, "A contract is expected", [1])
    tab = it.ann.open_tab("/")
    tab.click("Cold store")
    tab.click("Your points 1")
    tab.click("Rebut #2")
    tab.type("Reasons and evidence", "I rang the customer.")
    tab.back()
    tab.click("Cold store")
    expect tab.texts(css("dialog h2")) == ["Rebut #2"]
    expect tab.value("Reasons and evidence") == "I rang the customer."

    tab.type("Your point, in one line", "It isn't")
    tab.click("Post")
    expect it.debate().argument.points[3].wording.detail == "I rang the customer."
    tab.click("All points")
    for button in ["Rebut #2", "Raise an objection"] {
      tab.click(button)
      expect tab.value("Your point, in one line") == "" and tab.value("Reasons and evidence") == ""
      tab.click("Cancel")
    }
  })
}

test "Cancel ends a draft, and so does agreeing to discard it" {
  play(() => {
    (writing, button) = each<(Writing, Str)>(
      (:rebuttal, "Cancel"),
      (:reason, "Cancel"),
      (:remarks, "Discard"),
      (:rebuttal, ""),
    )
    it = two_debates()
    tab = it.chair.open_tab("/debates/{it.id}")
    open_dialog(tab, writing)
    tab.type(writing.field, words)
    tab.reload()
    open_dialog(tab, writing)
    if button.is_empty() {
      tab.press("escape")
      tab.click(css(".confirm-buttons button", text: "Discard"))
    } else {
      tab.click(button)
    }

    tab.reload()
    open_dialog(tab, writing)
    expect not tab.screen().contains(words)
  })
}

test "a point comes back with what it attacks, and not under another point" {
  play(() => {
    it = two_debates()
    tab = it.ann.open_tab("/debates/{it.id}?tab=points")
    tab.click("Rebut #2")
    tab.type("Your point, in one line", words)
    tab.type("What it attacks", "cash")
    tab.click(role(:option, "#1: Cash flow is thin"))
    tab.reload()
    tab.click("Rebut #1")
    expect tab.value("Your point, in one line") == ""
    tab.click("Cancel")
    tab.click("Rebut #2")
    tab.click("Post")
    point = copy it.debate().argument.points[3]
    expect point.wording.headline == words and point.targets == [2, 1]
  })
}

test "what was written is quoted if there's no longer a way to its dialog" {
  play(() => {
    it = two_debates()
    tab = it.ann.open_tab("/debates/{it.id}?tab=points")
    tab.click("Rebut #2")
    tab.type("Reasons and evidence", words)
    match each("withdrawn", "closed", "unseated") {
      "withdrawn" => it.bo.send(Server.points.withdraw(it.id, 2))
      "closed" => it.close()
      else => it.chair.send(Server.chair.unseat(it.id, id_of(it.chair, "Ann")))
    }

    tab.reload()
    wait(5s)
    expect not tab.is_visible("Rebut #2") and tab.screen().contains(words)
  })
}

test "words that were refused are kept, and those that were saved aren't, even if their screen was left" {
  play(() => {
    (writing, sender) = each<(Writing, Str)>(
      (:rebuttal, "Post"),
      (:reason, "Contest them"),
      (:remarks, "Close it for good"),
    )
    (it, is_refused) = (two_debates(), each(true, false))
    tab = it.chair.open_tab("/")
    tab.click("Cold store")
    open_dialog(tab, writing)
    tab.type(writing.field, words)
    tab.set_network(:late_request(1s))
    tab.click(sender)
    if is_refused { it.bo.send(Server.points.withdraw(it.id, 2)) }
    if each(false, true) { tab.back() }
    wait(15s)
    tab.set_network(:ok)
    tab.visit("/debates/{it.id}")
    wait(15s)
    expect tab.texts(css(".draft dd")) == if is_refused { [Text(words)] } else { [] }
  })
}
