// Accepting and contesting rebuttals.
import test_tabs { BrowserTab, css }
import server/scenarios { kill, start, wait }
import ../../share/point { Reply }
import ../../share/replies
import ../helpers/committee { Committee, post }
import ../helpers/samples { one_objection, two_objections }
import ../helpers/screens { asked_about, items, open_agenda }
import ../main { play }
import ../points

with scenarios, test_tabs

fn start_contest(tab: BrowserTab, number: Int, reason: Str) {
  tab.click("Contest the rebuttals of #{number}")
  tab.type("Your reason, in one line", reason)
}

test "an objector accepts and contests, from Your points or from the point's card" {
  play(() => {
    it = two_objections()
    tab = it.ann.open_tab("/debates/{it.id}?tab={each("yours", "points")}")
    expect tab.texts(css(".reply-state")) == ["Awaiting a reply", "Awaiting a reply"]
    expect tab.texts(css("[role=tab] .badge.danger")) == ["2"]
    for _ in 0..2 {
      tab.click("Accept the rebuttals of #1")
      tab.click("Accept them")
      start_contest(tab, 2, "The contract isn't signed")
      tab.click("Contest them")
      expect tab.texts(css(".reply-state")) == ["Settled", "Contested"]
      expect tab.count(css(".draft")) == 0
      expect tab.texts(css(".reply"))
        == ["Ann accepted #3.", "Ann contests this: “The contract isn't signed”"]
      expect tab.count(css("[role=tab] .badge.danger")) == 0 and it.debate().moves.size == 5
    }
  })
}

test "nobody else is offered a reply, and nor is the author of a point that's no objection" {
  play(() => {
    it = two_objections()
    _ = post(it.cy, it.id, "That contract was canceled", [3])
    _ = post(it.bo, it.id, "The parent will lend", [1])
    for (reader, count) in [(copy it.ann, 1), (copy it.bo, 0), (copy it.chair, 0)] {
      tab = reader.open_tab("/debates/{it.id}?tab=points")
      expect tab.texts(css(".reply-state")) == ["Awaiting a reply"]
      expect tab.count(css("button[aria-label^=Accept]")) == count
      expect tab.count(css("button[aria-label^=Contest]")) == count
    }
  })
}

test "an acceptance is refused if a rebuttal gets there first, and the author is shown it" {
  play(() => {
    it = two_objections()
    tab = it.ann.open_tab("/debates/{it.id}?{each("tab=yours", "point=1")}")

    // The new rebuttal reaches her screen just before the press, or the server just after it.
    is_on_screen = each(true, false)
    tab.click("Accept the rebuttals of #1")
    if not is_on_screen {
      tab.set_network(:late_request(3s))
      tab.click("Accept them")
    }

    _ = post(it.cy, it.id, "The parent will lend", [1])
    wait(5s)
    tab.set_network(:ok)
    if is_on_screen { tab.click("Accept them") }
    wait(5s)
    expect it.debate().moves.size == 4 and tab.screen().contains("changed")
    expect tab.texts(css("#setback-1 .blockers b, #point-1 .attackers b")) == ["#3", "#4"]
    expect asked_about(tab) == ["#1", "#3", "#4"]

    tab.click("Accept them")
    expect it.states().0 == :settled and tab.is_visible("Ann accepted #3 and #4.")
  })
}

test "a screen that has missed a rebuttal catches up when its acceptance is refused" {
  play(() => {
    it = two_objections()
    tab = it.ann.open_tab("/debates/{it.id}?tab=yours")
    tab.set_network(:offline)
    _ = post(it.cy, it.id, "The parent will lend", [1])
    expect tab.texts(css("#setback-1 .blockers b")) == ["#3"]
    tab.click("Accept the rebuttals of #1")
    tab.click("Accept them")
    tab.set_network(:ok)
    wait(15s)
    expect tab.screen().contains("The rebuttals of #1 have changed.")
    expect tab.texts(css("#setback-1 .blockers b")) == ["#3", "#4"] and it.debate().moves.size == 4
    expect asked_about(tab) == ["#1", "#3", "#4"]
    tab.click("Accept them")
    expect it.states().0 == :settled
  })
}

test "a reason that's blank or too long is refused, and one that comes too late is kept" {
  play(() => {
    it = two_objections()
    tab = it.ann.open_tab("/debates/{it.id}?tab=yours")
    start_contest(tab, 1, each(" ", "x".repeat(141)))
    tab.click("Contest them")
    expect tab.is_visible("Write one line, of up to 140 characters.")

    tab.type("Your reason, in one line", "It isn't signed")
    _ = post(it.cy, it.id, "That contract was canceled", [3])
    wait(15s)
    tab.click("Contest them")
    expect tab.is_visible("#1 isn't a defeated objection, so it takes no reply.")
    expect tab.value("Your reason, in one line") == "It isn't signed"
    expect it.debate().moves.size == 4
  })
}

test "an acceptance that's overtaken by the closing is refused, and the objection has no reply" {
  play(() => {
    it = two_objections()
    tab = it.ann.open_tab("/debates/{it.id}?tab=yours")
    start_contest(tab, 2, "The contract isn't signed")
    tab.click("Contest them")
    tab.click("Accept the rebuttals of #1")
    tab.set_network(:late_request(3s))
    tab.click("Accept them")
    it.close()
    wait(15s)
    expect tab.is_visible("The chair has closed this debate, so nothing in it can change.")
    expect tab.texts(css(".reply-state")) == ["No reply", "Contested"]
    expect tab.count(css(".point button")) == 0

    kill()
    start([])
    chair = open_agenda(it)
    expect items(chair) == ["Contested objection: #2, Ann", "Objection with no reply: #1, Ann"]
    expect chair.is_visible("1 objection contested, and 1 with no reply.")
  })
}

// ## An objector only accepts what they were asked to confirm

// Ann's screen, on each tab that has Accept.
fn anns_tab(it: Committee) -> BrowserTab {
  it.ann.open_tab("/debates/{it.id}?{each("tab=yours", "tab=points", "point=1")}")
}

test "a press that lands on another objection's Accept only asks about that one" {
  play(() => {
    it = one_objection()
    _ = post(it.ann, it.id, "The valuation is old", [0])
    _ = post(it.bo, it.id, "It was revalued", [2])
    tab = it.ann.open_tab("/debates/{it.id}?tab=yours")
    _ = post(it.bo, it.id, "A contract is expected", [1])
    wait(2s)
    tab.click("Accept the rebuttals of #1")
    expect it.debate().moves.size == 4 and asked_about(tab) == ["#1", "#4"]
    expect tab.has_text(css("dialog"), "Cash flow is thin")
    expect tab.has_text(css("dialog"), "A contract is expected")

    if each(false, true) { tab.press("escape") } else { tab.click("Cancel") }
    tab.click("Accept the rebuttals of #2")
    tab.click("Accept them")
    expect it.states() == (:awaiting, :settled) and tab.is_visible("Ann accepted #3.")
    expect items(open_agenda(it)) == ["Objection awaiting a reply: #1, Ann"]
      and it.debate().moves.size == 5
  })
}

test "a double click on Accept never confirms, and nor does a second Enter" {
  test_tabs.browser_only()
  set_time_limit(5m)
  play(() => {
    it = one_objection()
    _ = post(it.bo, it.id, "The new contract is signed", [1])
    tab = anns_tab(it)
    if each(false, true) {
      tab.double_click("Accept the rebuttals of #1")
    } else {
      tab.press_in("Accept the rebuttals of #1", "enter")
      tab.press("enter")
    }

    wait(2s)
    expect it.debate().moves.size == 2 and asked_about(tab) == ["#1", "#2"]
  })
}

fn replace_rebuttal(it: Committee) {
  it.bo.send(Server.points.withdraw(it.id, 2))
  wait(2s)
  _ = post(it.bo, it.id, "The new contract is expected", [1])
  wait(2s)
}

test "confirming saves nothing if the rebuttal has been replaced, and asks about the new one" {
  play(() => {
    it = one_objection()
    _ = post(it.bo, it.id, "The new contract is signed", [1])
    tab = anns_tab(it)
    tab.click("Accept the rebuttals of #1")
    expect it.debate().moves.size == 2 and asked_about(tab) == ["#1", "#2"]

    replace_rebuttal(it)
    if each(false, true) { tab.double_click("Accept them") } else { tab.click("Accept them") }
    expect it.debate().moves.size == 4 and asked_about(tab) == ["#1", "#3"]
    expect tab.has_text(css("dialog"), "The rebuttals of #1 have changed. Nothing was saved.")
    expect tab.has_text(css("dialog"), "The new contract is expected")

    tab.click("Accept them")
    expect tab.is_visible("Ann accepted #3.") and it.debate().moves.size == 5
  })
}

test "a rebuttal that's replaced before the first press isn't asked about" {
  play(() => {
    it = one_objection()
    _ = post(it.bo, it.id, "The new contract is signed", [1])
    tab = anns_tab(it)
    replace_rebuttal(it)
    tab.click("Accept the rebuttals of #1")
    expect it.debate().moves.size == 4 and asked_about(tab) == ["#1", "#3"]
    tab.click("Accept them")
    expect tab.is_visible("Ann accepted #3.") and it.debate().moves.size == 5
  })
}

test "an objection that stands again while its author is being asked can't be accepted" {
  play(() => {
    it = one_objection()
    _ = post(it.bo, it.id, "The new contract is signed", [1])
    tab = anns_tab(it)
    tab.click("Accept the rebuttals of #1")
    expect it.debate().moves.size == 2 and asked_about(tab) == ["#1", "#2"]

    _ = post(it.chair, it.id, "It was canceled", [2])
    wait(2s)
    tab.click("Accept them")
    expect tab.is_visible("#1 isn't a defeated objection, so it takes no reply.")
    expect it.debate().moves.size == 3 and items(open_agenda(it)) == ["Standing objection: #1, Ann"]
  })
}

// ## Accepting, whatever happens and whenever

type Objection = Int where 1 <= it <= 2

// `which` picks one of an objection's rebuttals.
type Change = rebut(Objection) | withdraw(Objection, which: u8) | defeat(Objection, which: u8)

// Bo makes the changes, and Ann does the rest.
type Step = change(Change) | press(Objection) | confirm | cancel
type Steps = List<Step> where it.size <= 12

fn rebuttals_now(it: Committee, number: Int) -> List<Int> {
  replies.rebuttals_of(it.debate().argument, number)
}

fn pick(numbers: [Int], which: u8) -> Int? { numbers.get(Int(which) % max(numbers.size, 1)) }

fn make(it: Committee, change: Change) {
  match change {
    :rebut(number) => _ = post(it.bo, it.id, "No", [number])
    :withdraw(number, which) => {
      it.bo.send(Server.points.withdraw(it.id, pick(rebuttals_now(it, number), which) else return))
    }
    :defeat(number, which) => {
      _ = post(it.bo, it.id, "No", [pick(rebuttals_now(it, number), which) else return])
    }
  }
}

fn numbers_asked_about(tab: BrowserTab) -> List<Int> {
  asked_about(tab).filter_map(name => name[1..].to_int())
}

fn latest_replies(it: Committee) -> List<Reply?> {
  it.debate().argument.points[1..3].map(point => copy point.reply)
}

test "only confirming saves a reply, and it's for just what was quoted" (steps: Steps) {
  set_time_limit(2m)
  play(() => {
    it = two_objections()
    tab = it.ann.open_tab("/debates/{it.id}?tab=yours")

    // This is only read after a press of Ann's, since she may not notice what changes by itself.
    var asked = List<Int>()
    var expected = latest_replies(it)
    for step in [Step.press(1)] + steps + [Step.confirm, Step.confirm] {
      match step {
        :change(change) => make(it, change)
        :press(number) if asked.is_empty() and not rebuttals_now(it, number).is_empty() => {
          tab.click("Accept the rebuttals of #{number}")
          expect latest_replies(it) == expected
          asked = numbers_asked_about(tab)
          expect asked == [number] + rebuttals_now(it, number)
        }
        :confirm if not asked.is_empty() => {
          (number, quoted) = (asked[0], asked[1..].list())
          current = rebuttals_now(it, number)
          tab.click("Accept them")
          asked = numbers_asked_about(tab)
          if quoted == current {
            expected[number - 1] = :accepted(quoted)
            expect asked == []
          } else {
            expect asked == [number] + if current.is_empty() { quoted } else { current }
          }
        }
        :cancel if not asked.is_empty() => {
          tab.click("Cancel")
          asked = []
        }
        else => {}
      }

      wait(2s)
      expect latest_replies(it) == expected
    }
  })
}
