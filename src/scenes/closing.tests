// Closing a debate.
import test_tabs { BrowserTab, css }
import server/scenarios { wait }
import ../../share/proposal { Line }
import ../helpers/committee { Committee, accept, contest, post }
import ../helpers/samples { cold_store, one_objection, two_objections }
import ../helpers/screens { open_agenda }
import ../main { play }
import ../points

with scenarios, test_tabs

const too_late = "The chair has closed this debate, so nothing in it can change."

test "the chair closes a debate, and everyone is left with a record and no buttons" {
  play(() => {
    it = cold_store()
    (chair, ann) =
      (it.chair.open_tab("/debates/{it.id}"), it.ann.open_tab("/debates/{it.id}?tab=points"))
    expect not ann.is_visible("Close debate") and not ann.is_visible("Seats and date")
    chair.click("Close debate")
    expect chair.is_visible("2 objections still standing, with 4 disputes on the agenda.")
    chair.type("Closing remarks, if any", "Please bring the contract.")
    chair.click("Close it for good")
    expect chair.is_visible("Agenda: 4 unresolved disputes")
      and not chair.is_visible("Close debate")

    expect test_tabs.becomes_true(15s, () => ann.is_visible("Please bring the contract."))
    expect ann.is_visible("The proposal goes to the meeting defeated.")
    expect ann.count(css(".point button")) == 0 and not ann.is_visible("Raise an objection")
  })
}

test "someone who was writing when the debate closed is told, and keeps their words" {
  play(() => {
    it = Committee()
    tab = it.ann.open_tab("/debates/{it.id}")
    tab.click("Raise an objection")
    tab.type("Your point, in one line", "Cash flow is thin")
    it.close()
    wait(15s)
    tab.click("Post")
    expect tab.is_visible(too_late) and tab.value("Your point, in one line") == "Cash flow is thin"
    expect it.letters() == "s"
  })
}

test "a withdrawal that's overtaken by the closing changes nothing" {
  play(() => {
    it = Committee()
    _ = post(it.ann, it.id, "Cash flow is thin", [0])
    tab = it.ann.open_tab("/debates/{it.id}?point=1")
    tab.click("Withdraw #1")
    tab.set_network(:late_request(3s))
    tab.click("Withdraw it")
    it.close()
    expect test_tabs.becomes_true(15s, () => tab.is_visible(too_late))
    wait(15s)  // The page may have sent it again, and the late copy has to arrive too.
    expect it.letters() == "ds"
  })
}

test "the chair is stopped once if a point arrives while they're closing" {
  play(() => {
    it = Committee()
    tab = it.chair.open_tab("/debates/{it.id}")
    tab.click("Close debate")
    _ = post(it.ann, it.id, "Cash flow is thin", [0])
    wait(15s)
    tab.click("Close it for good")
    expect it.debate().closing is none
    expect tab.is_visible("1 objection still standing, with 1 dispute on the agenda.")
    tab.click("Close it for good")
    expect it.debate().closing is not none
  })
}

test "a chair who's on the agenda is shown a new point that isn't on it, before they close" {
  play(() => {
    it = Committee()
    tab = open_agenda(it)
    _ = post(it.bo, it.id, "The founder is under investigation", [])
    wait(15s)
    tab.click("Close debate")
    expect tab.screen().contains("The founder is under investigation")
  })
}

test "no kind of move is closed over unseen, whichever tab is showing and whenever it's made" {
  play(() => {
    it = Committee()
    _ = post(it.ann, it.id, "Cash flow is thin", [])
    _ = post(it.ann, it.id, "So are margins", [1])
    showing = each("diagram", "yours", "agenda", "points", "history")
    tab = it.chair.open_tab("/debates/{it.id}?tab={showing}")
    is_asking_first = each(false, true)
    if is_asking_first { tab.click("Close debate") }

    _ = post(it.bo, it.id, "The founder is ill", [])
    it.ann.send(Server.points.attack(it.id, 1, 3))
    it.ann.send(Server.points.drop_attack(it.id, 2, 1))
    it.ann.send(Server.points.withdraw(it.id, 2))
    wait(15s)
    tab.click(if is_asking_first { "Close it for good" } else { "Close debate" })

    // The dialog covers the rest of the screen, so it has to say this itself.
    expect tab.texts(css("dialog li")) == [
      "New Ann withdrew #2: So are margins",
      "New Ann stopped #2 attacking #1: So are margins",
      "New Ann turned #1 on #3: Cash flow is thin",
      "New Bo posted #3: The founder is ill",
      "Ann posted #2 against #1: So are margins",
      "Ann posted #1: Cash flow is thin",
    ]
    expect it.debate().closing is none
    tab.click("Close it for good")
    expect it.debate().closing is not none
  })
}

test "a reply stops the closing like any move, and a reload leaves every move in the dialog" {
  play(() => {
    it = two_objections()
    tab = it.chair.open_tab("/debates/{it.id}")
    tab.click("Close debate")
    contest(it.ann, it.id, 2, "The contract isn't signed")
    wait(each(0s, 15s))
    tab.click("Close it for good")
    expect it.debate().closing is none

    reply: Str = "Ann contested the rebuttals of #2 (“The contract isn't signed”): One customer is 60% of sales"
    posts: List<Text> = [
      "Bo posted #3 against #1 and #2: A new contract covers both",
      "Ann posted #2 against the proposal: One customer is 60% of sales",
      "Ann posted #1 against the proposal: Cash flow is thin",
    ]
    expect tab.texts(css("dialog li")) == ["New {reply}"] + posts

    tab.reload()
    tab.click("Close debate")
    expect tab.texts(css("dialog li")) == [Text(reply)] + posts
    tab.click("Close it for good")
    expect tab.is_visible("Agenda: 2 unresolved disputes") and it.debate().closing is not none
  })
}

test "the closing dialog names each author whose reply is awaited, once, and no other" {
  play(() => {
    it = two_objections()
    tab = it.chair.open_tab("/debates/{it.id}")
    tab.click("Close debate")
    expect tab.is_visible("Every objection is defeated, with 2 disputes on the agenda.")
    expect tab.has_text(css(".awaited"), "Still awaiting a reply from Ann.")

    _ = post(it.bo, it.id, "It was revalued", [post(it.cy, it.id, "The valuation is old", [0])])
    wait(15s)
    expect tab.has_text(css(".awaited"), "from Ann and Cy.")
    accept(it.ann, it.id, 1, [3])
    contest(it.ann, it.id, 2, "The contract isn't signed")
    wait(15s)
    expect tab.has_text(css(".awaited"), "from Cy.")
    accept(it.cy, it.id, 4, [5])
    wait(15s)
    expect tab.count(css(".awaited")) == 0
  })
}

test "a chair who's stopped by a new move can go and read it, and keep their remarks" {
  play(() => {
    it = Committee()
    tab = it.chair.open_tab("/debates/{it.id}")
    tab.click("Close debate")
    tab.type("Closing remarks, if any", "Please bring the contract.")
    _ = post(it.ann, it.id, "Cash flow is thin", [0])
    wait(15s)
    tab.click("Close it for good")
    tab.click("Keep it open")
    tab.click("All points")
    tab.click("Close debate")
    tab.click("Close it for good")
    expect it.debate().closing?.remarks == "Please bring the contract."
  })
}

test "in a real browser, a long history can be scrolled through to its first move before closing" {
  test_tabs.browser_only()
  set_time_limit(5m)
  play(() => {
    it = two_objections()
    for count in 1..=1_000 {
      contest(it.ann, it.id, 1, Line.of("No, for time {count}") else panic("that's a line"))
    }

    tab = it.chair.open_tab("/debates/{it.id}")
    tab.click("Close debate")
    expect tab.texts(css("dialog li"))[0].contains("No, for time 1000")
    tab.press_in(css(".all-moves"), "end")
    expect test_tabs.becomes_true(15s, () => tab.screen().contains("Ann posted #1"))
  })
}

fn agenda_with_unsent_remarks() -> BrowserTab {
  tab = open_agenda(one_objection())
  tab.click("Close debate")
  tab.type("Closing remarks, if any", "Please bring the contract.")
  tab.click("Keep it open")
  tab
}

test "unsent closing remarks are quoted above the agenda" {
  play(() => {
    expect agenda_with_unsent_remarks().is_visible("Please bring the contract.")
  })
}

test "unsent closing remarks aren't printed with the agenda" {
  test_tabs.browser_only()
  play(() => {
    tab = agenda_with_unsent_remarks()
    expect tab.screen().contains("Please bring the contract.")
    tab.set_printing(true)
    expect tab.is_visible("Cash flow is thin")
    expect not tab.screen().contains("Please bring the contract.")
  })
}
