// Accepting and contesting rebuttals, through the page.
import test_tabs { BrowserTab, css }
import server/scenarios { kill, start, wait }
import ../helpers/committee { post }
import ../helpers/samples { accept_one_and_contest_two, two_objections }
import ../helpers/screens { asked_about, items, open_agenda }
import ../main { play }
import ../points

with scenarios, test_tabs

fn to_answer(tab: BrowserTab) -> List<Text> { tab.texts(css("[aria-label=Setbacks] header b")) }

fn start_contest(tab: BrowserTab, number: Int, reason: Str) {
  tab.click("Contest the rebuttals of #{number}")
  tab.type("Your reason, in one line", reason)
}

test "an objector accepts and contests, from Your points or from the point's card" {
  play(() => {
    it = two_objections()
    tab = it.ann.open_tab("/debates/{it.id}?tab={each("yours", "points")}")
    expect tab.texts(css(".reply-state")) == ["Awaiting a reply", "Awaiting a reply"]
    expect tab.texts(css("[role=tab] .badge.danger")) == ["2"]
    for _ in 0..2 {
      tab.click("Accept the rebuttals of #1")
      tab.click("Accept them")
      start_contest(tab, 2, "The contract isn't signed")
      tab.click("Contest them")
      expect tab.texts(css(".reply-state")) == ["Settled", "Contested"]
      expect tab.count(css(".draft")) == 0
      expect tab.texts(css(".reply"))
        == ["Ann accepted #3.", "Ann contests this: “The contract isn't signed”"]
      expect tab.count(css("[role=tab] .badge.danger")) == 0 and it.debate().moves.size == 5
    }
  })
}

test "a settled or contested objection is shown apart, with what it fell to, until that lapses" {
  play(() => {
    it = two_objections()
    (tab, list) = (it.ann.open_tab("/debates/{it.id}?tab=yours"), it.ann.open_tab("/"))
    expect to_answer(tab) == ["Your #1", "Your #2"] and list.is_visible("Defend 2 of your points")

    accept_one_and_contest_two(it)
    _ = post(it.cy, it.id, "The parent will lend", [1, 2])
    wait(15s)
    expect tab.is_visible("You have nothing left to answer.")
    expect list.texts(css(".todo")) == ["1 dispute on the agenda"]
    expect tab.texts(css(".yours-replied header b")) == ["Your #1", "Your #2"]
    expect tab.texts(css(".yours-replied [aria-label='Fell to'] b")) == ["#3", "#4", "#3", "#4"]

    it.bo.send(Server.points.withdraw(it.id, 3))
    wait(15s)
    expect to_answer(tab) == ["Your #1"] and list.is_visible("Defend 1 of your points")
    expect tab.texts(css("[role=tab] .badge.danger")) == ["1"]
    expect tab.texts(css(".yours-replied header b")) == ["Your #2"]
  })
}

test "nobody else is offered a reply, and nor is the author of a point that's no objection" {
  play(() => {
    it = two_objections()
    _ = post(it.cy, it.id, "That contract was canceled", [3])
    _ = post(it.bo, it.id, "The parent will lend", [1])
    for (reader, count) in [(copy it.ann, 1), (copy it.bo, 0), (copy it.chair, 0)] {
      tab = reader.open_tab("/debates/{it.id}?tab=points")
      expect tab.texts(css(".reply-state")) == ["Awaiting a reply"]
      expect tab.count(css("button[aria-label^=Accept]")) == count
      expect tab.count(css("button[aria-label^=Contest]")) == count
    }
  })
}

test "an acceptance is refused if a rebuttal gets there first, and the author is shown it" {
  play(() => {
    it = two_objections()
    tab = it.ann.open_tab("/debates/{it.id}?{each("tab=yours", "point=1")}")

    // The new rebuttal reaches her screen just before the press, or the server just after it.
    is_on_screen = each(true, false)
    tab.click("Accept the rebuttals of #1")
    if not is_on_screen {
      tab.set_network(:late_request(3s))
      tab.click("Accept them")
    }

    _ = post(it.cy, it.id, "The parent will lend", [1])
    wait(5s)
    tab.set_network(:ok)
    if is_on_screen { tab.click("Accept them") }
    wait(5s)
    expect it.debate().moves.size == 4 and tab.screen().contains("changed")
    expect tab.texts(css("#setback-1 .blockers b, #point-1 .attackers b")) == ["#3", "#4"]
    expect asked_about(tab) == ["#1", "#3", "#4"]

    tab.click("Accept them")
    expect it.states().0 == :settled and tab.is_visible("Ann accepted #3 and #4.")
  })
}

test "a screen that has missed a rebuttal catches up when its acceptance is refused" {
  play(() => {
    it = two_objections()
    tab = it.ann.open_tab("/debates/{it.id}?tab=yours")
    tab.set_network(:offline)
    _ = post(it.cy, it.id, "The parent will lend", [1])
    expect tab.texts(css("#setback-1 .blockers b")) == ["#3"]
    tab.click("Accept the rebuttals of #1")
    tab.click("Accept them")
    tab.set_network(:ok)
    wait(15s)
    expect tab.screen().contains("The rebuttals of #1 have changed.")
    expect tab.texts(css("#setback-1 .blockers b")) == ["#3", "#4"] and it.debate().moves.size == 4
    expect asked_about(tab) == ["#1", "#3", "#4"]
    tab.click("Accept them")
    expect it.states().0 == :settled
  })
}

test "a reason that's blank or too long is refused, and one that comes too late is kept" {
  play(() => {
    it = two_objections()
    tab = it.ann.open_tab("/debates/{it.id}?tab=yours")
    start_contest(tab, 1, each(" ", "x".repeat(141)))
    tab.click("Contest them")
    expect tab.is_visible("Write one line, of up to 140 characters.")

    tab.type("Your reason, in one line", "It isn't signed")
    _ = post(it.cy, it.id, "That contract was canceled", [3])
    wait(15s)
    tab.click("Contest them")
    expect tab.is_visible("#1 isn't a defeated objection, so it takes no reply.")
    expect tab.value("Your reason, in one line") == "It isn't signed"
    expect it.debate().moves.size == 4
  })
}

test "an acceptance that's overtaken by the closing is refused, and the objection has no reply" {
  play(() => {
    it = two_objections()
    tab = it.ann.open_tab("/debates/{it.id}?tab=yours")
    start_contest(tab, 2, "The contract isn't signed")
    tab.click("Contest them")
    tab.click("Accept the rebuttals of #1")
    tab.set_network(:late_request(3s))
    tab.click("Accept them")
    it.close()
    wait(15s)
    expect tab.is_visible("The chair has closed this debate, so nothing in it can change.")
    expect tab.texts(css(".reply-state")) == ["No reply", "Contested"]
    expect tab.count(css(".point button")) == 0

    kill()
    start([])
    chair = open_agenda(it)
    expect items(chair) == ["Contested objection: #2, Ann", "Objection with no reply: #1, Ann"]
    expect chair.is_visible("1 objection contested, and 1 with no reply.")
  })
}
