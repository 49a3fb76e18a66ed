// The agenda.
import test_tabs { BrowserTab, css }
import server/scenarios { wait }
import ../chair
import ../helpers/committee { Committee, accept, contest, post }
import ../helpers/samples { accept_one_and_contest_two, cold_store, tangle, two_objections }
import ../helpers/screens { items, open_agenda, settled }
import ../main { play }
import ../people { id_of }
import ../points

with scenarios, test_tabs

test "the agenda has the standing objections and the deadlocks, and says what's settled" {
  play(() => {
    it = cold_store()
    accept(it.ann, it.id, 2, [5])
    tab = open_agenda(it)
    expect tab.is_visible("Agenda: 3 unresolved disputes")
    expect tab.texts(css("[role=tab][aria-selected=true] .badge")) == ["3"]
    expect tab.texts(css(".agenda h3")) == [
      "Cash flow won't cover the repayments",
      "Energy costs aren't hedged",
      "#3 and #7 are deadlocked",
    ]
    expect tab.texts(css(".agenda .downfall"))
      == ["fell to #6 Ann Okafor That contract hasn't been signed"]
    expect tab.count(css(".agenda .reason", text: "Nobody has answered it.")) == 1
    expect tab.is_visible("Deadlock over an objection")
      and tab.is_visible("Bo Lindqvist and Ann Okafor")
    expect tab.texts(css(".circle b")) == ["#3", "#7"] and tab.texts(css(".waiting b")) == ["#8"]
    expect tab.texts(css(".settled .point-link b")) == ["#2"]
    expect tab.texts(css(".settled .downfall"))
      == ["fell to #5 Mei Tanaka It was revalued in January at $3.9m"]
    expect tab.is_visible("Not heard from: Cy Romero.")
  })
}

test "an agenda with nothing on it says so" {
  play(() => {
    it = Committee()
    _ = post(it.ann, it.id, "Cash flow is thin", [0])
    _ = post(it.bo, it.id, "A new contract covers it", [1])
    accept(it.ann, it.id, 1, [2])
    tab = open_agenda(it)
    expect tab.is_visible("No objection is standing, and no point is undecided.")
  })
}

test "defeated objections are disputes until their author replies, even if she's unseated" {
  play(() => {
    it = two_objections()
    if each(false, true) {
      it.chair.send(Server.chair.unseat(it.id, id_of(it.chair, "Ann")))
    }

    tab = it.chair.open_tab("/")
    tab.click("2 disputes on the agenda")
    expect tab.is_visible("Agenda: 2 unresolved disputes")
    expect tab.texts(css("[role=tab][aria-selected=true] .badge")) == ["2"]
    expect items(tab)
      == ["Objection awaiting a reply: #1, Ann", "Objection awaiting a reply: #2, Ann"]
    expect tab.texts(css(".downfall")) == List.filled(2, "fell to #3 Bo A new contract covers both")
    expect not tab.is_visible("Objections settled in writing")
    expect tab.is_visible("0 objections contested, and 2 awaiting a reply.")
  })
}

test "an acceptance settles an objection until it lapses, and a contest lasts" {
  play(() => {
    it = two_objections()
    accept_one_and_contest_two(it)
    tab = open_agenda(it)
    for has_posted in [false, true] {
      if has_posted { _ = post(it.cy, it.id, "The parent will lend", [1, 2]) }
      wait(15s)
      expect tab.is_visible("Agenda: 1 unresolved dispute")
      expect items(tab) == ["Contested objection: #2, Ann"] and settled(tab) == ["#1"]
      expect tab.texts(css(".reply"))
        == ["Ann contests this: “The contract isn't signed”", "Ann accepted #3."]
      expect tab.is_visible("1 objection contested, and 0 awaiting a reply.")
    }

    it.bo.send(Server.points.withdraw(it.id, 3))
    wait(15s)
    expect it.letters() == "sddws" and tab.is_visible("Agenda: 2 unresolved disputes")
    expect items(tab) == ["Contested objection: #2, Ann", "Objection awaiting a reply: #1, Ann"]
    expect tab.is_visible("Ann's acceptance of #3 has lapsed.") and settled(tab) == []
  })
}

test "an objection that stands again is listed once, and its reply counts again when it falls" {
  play(() => {
    it = two_objections()
    accept_one_and_contest_two(it)
    _ = post(it.cy, it.id, "That contract was canceled", [3])
    tab = open_agenda(it)
    expect items(tab) == ["Standing objection: #1, Ann", "Standing objection: #2, Ann"]
    expect tab.count(css(".reply")) == 0 and settled(tab) == []

    _ = post(it.bo, it.id, "It was renewed", [4])
    wait(15s)
    expect items(tab) == ["Contested objection: #2, Ann"] and settled(tab) == ["#1"]
  })
}

test "defeated objections come after the standing ones and the deadlocks" {
  play(() => {
    it = cold_store()
    _ = post(it.chair, it.id, "They're hedged until 2030", [10])
    contest(it.bo, it.id, 10, "Only half of them")
    expect items(open_agenda(it)) == [
      "Standing objection: #1, Ann Okafor",
      "Deadlock over an objection: Bo Lindqvist and Ann Okafor",
      "Contested objection: #10, Bo Lindqvist",
      "Objection awaiting a reply: #2, Ann Okafor",
    ]
  })
}

test "the agenda has every deadlock, and blames only the attackers that stand" {
  play(() => {
    it = tangle()
    tab = open_agenda(it)
    expect tab.texts(css(".agenda header b"))
      == ["Deadlock over an objection", "Side deadlock", "Objection awaiting a reply"]
    expect tab.texts(css(".agenda h3"))
      == ["#1 and #2 are deadlocked", "#3 and #4 are deadlocked", "No"]
    expect tab.texts(css(".downfall")) == ["fell to #6 Bo No #7 Bo No"]
    expect tab.texts(css(".verdict h2")) == ["1 objection undecided"]
  })
}

// ## Its layout, which is only tested with --browser

// #2 is a rebuttal that failed, and #4 an objection that's settled.
fn agenda_with_downfalls() -> BrowserTab {
  it = Committee()
  _ = post(it.ann, it.id, "Cash flow won't cover the repayments", [0])
  _ = post(it.bo, it.id, "The new contract adds $400k a year", [1])
  _ = post(it.ann, it.id, "That contract hasn't been signed", [2])
  _ = post(it.ann, it.id, "The valuation is three years old", [0])
  _ = post(it.bo, it.id, "It was revalued in January at $3.9m", [4])
  accept(it.ann, it.id, 4, [5])
  it.bo.open_tab("/debates/{it.id}?tab=agenda")
}

test "a fallen point's headline has its whole row, and what it fell to is beneath it" {
  test_tabs.browser_only()
  set_time_limit(5m)
  play(() => {
    tab = agenda_with_downfalls()
    for is_printing in [false, true] {
      tab.set_printing(is_printing)
      for width in [390, 768, 1_280, 1_920] {
        tab.resize(width, 1_000)
        for row in [".agenda .links > li", ".settled .links > li"] {
          headline = tab.bounding_box(css("{row} .point-link"))
          expect headline.width == tab.bounding_box(css(row)).width
          expect tab.bounding_box(css("{row} .downfall")).y >= headline.y + headline.height

          // Only a word that's wider than its row is split, and these all fit in two rows.
          line_count =
            (headline.height / tab.bounding_box(css("{row} .point-link b")).height).floor()
          expect line_count <= if width == 390 { 2.0 } else { 1.0 }
        }
      }
    }
  })
}
