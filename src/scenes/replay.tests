// A debate's history.
import test_tabs { css }
import server/scenarios { wait }
import ../helpers/committee { Committee, post }
import ../helpers/samples { accept_one_and_contest_two, cold_store, two_objections }
import ../main { play }
import ../points

with scenarios, test_tabs

test "the history lists every move, and shows the diagram as it was after any of them" {
  play(() => {
    it = cold_store()
    tab = it.ann.open_tab("/debates/{it.id}?tab=history")
    moves = tab.texts(css(".moves button > span"))
    expect moves.size == 13 and moves[12] == "Ann Okafor posted #1 against the proposal"
    expect moves[..3]
      == ["Bo Lindqvist withdrew #9", "Ann Okafor turned #7 on #8", "Bo Lindqvist turned #3 on #7"]

    tab.type("Move", "5")
    expect tab.texts(css(".node.is-standing b")) == ["#3", "#4", "#5"]
    tab.click("Later")
    expect tab.texts(css(".node.is-standing b")) == ["#1", "#3", "#5", "#6"]
    expect tab.texts(css(".outcome li")) == ["#1 is now standing", "#4 is now defeated"]

    tab.click("#3, standing: One customer is 60% of sales")
    expect tab.is_visible("Move 3 of 13") and tab.is_visible("No other label changed")
    tab.type("Move", "0")
    expect tab.texts(css(".node b")) == ["The proposal"] and tab.is_disabled("Earlier")
  })
}

test "the history follows new moves, unless the reader has gone back" {
  play(() => {
    it = Committee()
    tab = it.ann.open_tab("/debates/{it.id}?tab=history")
    expect tab.is_visible("Nobody has made a move yet.")
    for _ in 0..2 { _ = post(it.bo, it.id, "Cash flow is thin", [0]) }
    wait(15s)
    expect tab.is_visible("Move 2 of 2")
    tab.click("Earlier")
    _ = post(it.bo, it.id, "So is the margin", [0])
    wait(15s)
    expect tab.is_visible("Move 1 of 3")
  })
}

test "a dropped attack stays in the history" {
  play(() => {
    it = Committee()
    _ = post(it.ann, it.id, "Cash flow is thin", [0])
    it.ann.send(Server.points.drop_attack(it.id, 1, 0))
    tab = it.bo.open_tab("/debates/{it.id}?tab=history")
    expect tab.texts(css(".outcome h3")) == ["Ann stopped #1 attacking the proposal"]
    expect tab.texts(css(".outcome li")) == ["The proposal is now standing"]
  })
}

test "each reply is a move, and the replay shows how each objection was left after every move" {
  play(() => {
    it = two_objections()
    accept_one_and_contest_two(it)
    _ = post(it.cy, it.id, "The parent will lend", [1, 2])
    it.bo.send(Server.points.withdraw(it.id, 3))
    it.close()
    tab = it.cy.open_tab("/debates/{it.id}")
    expect tab.texts(css(".node .reply-state")) == ["No reply", "Contested"]

    tab.click("History")
    expect tab.texts(css(".moves button > span"))[2..4] == [
      "Ann contested the rebuttals of #2 (“The contract isn't signed”)",
      "Ann accepted #3 against #1",
    ]

    steps: List<(Int, List<Text>, List<Text>)> = [
      (2, [], []),
      (
        3,
        ["Awaiting a reply", "Awaiting a reply"],
        ["#1 is now awaiting a reply", "#2 is now awaiting a reply"],
      ),
      (4, ["Settled", "Awaiting a reply"], ["#1 is now settled"]),
      (5, ["Settled", "Contested"], ["#2 is now contested"]),
      (6, ["Settled", "Contested"], []),
      (7, ["Awaiting a reply", "Contested"], ["#1 is now awaiting a reply"]),
    ]
    for (count, states, changes) in steps {
      tab.type("Move", "{count}")
      expect tab.texts(css(".node .reply-state")) == states
      expect tab.texts(css(".outcome li:not([class])")) == changes
    }
  })
}

test "a narrowed replay stays narrowed, except at the moves before its point was posted" {
  play(() => {
    it = two_objections()
    tab = it.ann.open_tab("/debates/{it.id}?tab=history")
    tab.type("Move", "2")
    tab.click("Narrow to #2")
    tab.type("Move", "1")
    expect tab.texts(css(".node b")) == ["The proposal", "#1"]
    tab.type("Move", "3")
    expect tab.texts(css(".node b")) == ["#2", "#3"]
  })
}
