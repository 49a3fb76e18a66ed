// What each member still needs to answer, for themselves and as a stand-in.
import test_tabs { BrowserTab, css }
import server/scenarios { TestClient, kill, start, wait }
import ../chair
import ../helpers/committee { Committee, accept, contest, post }
import ../helpers/samples {
  accept_one_and_contest_two, cold_store, one_objection, tangle, two_objections,
}
import ../main { play }
import ../people { id_of }
import ../points

with scenarios, test_tabs

fn blockers(tab: BrowserTab, number: Int, title: Str) -> List<Text> {
  tab.texts(css("#setback-{number} [aria-label='{title}'] b"))
}

test "each member sees which of their own points have fallen, and to what" {
  play(() => {
    it = cold_store()
    ann = it.ann.open_tab("/debates/{it.id}?tab=yours")
    expect ann.texts(css(".point > header b")) == ["Your #2", "Your #7"]
    expect blockers(ann, 2, "Fell to") == ["#5"] and blockers(ann, 7, "Hangs on") == ["#3"]
    expect ann.texts(css(".yours-standing b")) == ["#1", "#6"]
    expect ann.texts(css("[role=tab][aria-selected=true] .badge")) == ["2"]

    bo = it.bo.open_tab("/debates/{it.id}?tab=yours")
    expect bo.texts(css(".point > header b")) == ["Your #4", "Your #3"]
    expect blockers(bo, 4, "Fell to") == ["#6"] and bo.texts(css(".yours-withdrawn b")) == ["#9"]

    chair = it.chair.open_tab("/debates/{it.id}?tab=yours")
    expect chair.texts(css(".point > header b")) == ["Your #8"]
  })
}

test "a member is warned of an attacker that would come back, and answers both" {
  play(() => {
    it = Committee()
    tab = it.ann.open_tab("/debates/{it.id}?tab=yours")
    expect tab.is_visible("You haven't posted a point in this debate.")
    _ = post(it.ann, it.id, "Cash flow is thin", [0])
    _ = post(it.bo, it.id, "The parent will lend", [1])
    _ = post(it.chair, it.id, "No loan is needed, from anyone", [1, 2])
    expect test_tabs.becomes_true(15s, () => blockers(tab, 1, "Fell to") == ["#3"])
    expect blockers(tab, 1, "Rebutting that would revive") == ["#2"]

    for number in [3, 2] {
      tab.click("Rebut #{number}")
      tab.type("Your point, in one line", "The accounts say otherwise")
      tab.click("Post")
    }

    expect tab.is_visible("None of your points is defeated or undecided.")
    expect tab.count(css("[role=tab][aria-selected=true] .badge")) == 0
  })
}

test "a member is shown every attacker that they have to answer, and no other" {
  play(() => {
    it = tangle()
    tab = it.ann.open_tab("/debates/{it.id}?tab=yours")
    expect tab.texts(css(".point > header b")) == ["Your #5", "Your #1", "Your #3"]
    expect tab.texts(css("#setback-5 .blockers b")) == ["#6", "#7"]
    expect tab.texts(css("#setback-1 .blockers b")) == ["#2"]
    tab.visit("/debates/{it.id}?point=1")
    expect tab.texts(css(".reason")) == ["It hangs on #2."]
  })
}

fn to_answer(tab: BrowserTab) -> List<Text> { tab.texts(css("[aria-label=Setbacks] header b")) }

test "a settled or contested objection is shown apart, with what it fell to, until that lapses" {
  play(() => {
    it = two_objections()
    (tab, list) = (it.ann.open_tab("/debates/{it.id}?tab=yours"), it.ann.open_tab("/"))
    expect to_answer(tab) == ["Your #1", "Your #2"] and list.is_visible("Defend 2 of your points")

    accept_one_and_contest_two(it)
    _ = post(it.cy, it.id, "The parent will lend", [1, 2])
    wait(15s)
    expect tab.is_visible("You have nothing left to answer.")
    expect list.texts(css(".todo")) == ["1 dispute on the agenda"]
    expect tab.texts(css(".yours-replied header b")) == ["Your #1", "Your #2"]
    expect tab.texts(css(".yours-replied [aria-label='Fell to'] b")) == ["#3", "#4", "#3", "#4"]

    it.bo.send(Server.points.withdraw(it.id, 3))
    wait(15s)
    expect to_answer(tab) == ["Your #1"] and list.is_visible("Defend 1 of your points")
    expect tab.texts(css("[role=tab] .badge.danger")) == ["1"]
    expect tab.texts(css(".yours-replied header b")) == ["Your #2"]
  })
}

test "once the debate is closed, what was left unanswered is still shown, with no buttons" {
  play(() => {
    it = one_objection()
    _ = post(it.bo, it.id, "The contract is signed", [1], detail: "I rang the customer.")
    tab = it.ann.open_tab("/debates/{it.id}?tab=yours")
    expect tab.texts(css(".reading h2")) == ["What you still need to answer"]
    expect blockers(tab, 1, "Fell to") == ["#2"]
    expect tab.texts(css(".blockers .prose")) == ["I rang the customer."]

    it.close()
    wait(15s)
    expect tab.texts(css(".reading h2")) == ["Left unanswered"]
    expect tab.texts(css("#setback-1 .reply-state")) == ["No reply"]
    expect blockers(tab, 1, "Fell to") == ["#2"]
    expect tab.texts(css(".blockers .prose")) == ["I rang the customer."]
    expect tab.count(css(".reading button")) == 0
  })
}

// ## As a stand-in

// As in `two_objections`, and Cy stands in for Ann.
fn cy_covering_ann() -> Committee {
  it = two_objections()
  it.set_stand_in("Ann", "Cy")
  it
}

// A member's Your points, and their list of debates.
data Screens { yours: BrowserTab, list: BrowserTab }

fn Screens.new(it: Committee, reader: TestClient) -> Screens {
  Screens { yours: reader.open_tab("/debates/{it.id}?tab=yours"), list: reader.open_tab("/") }
}

fn Screens.sections(self) -> List<Text> { @yours.texts(css(".standing-in h2")) }

fn Screens.cards(self) -> List<Text> { @yours.texts(css(".point > header b")) }

// Their count of points to answer, on which the tab and the list have to agree.
fn Screens.count(self) -> Int {
  badges = @yours.texts(css("[role=tab] .badge.danger"))
  expect @list.texts(css(".todo[href$=yours]")).map(link => Text(link.words().list()[1])) == badges
  badges.sum(badge => badge.to_int() else panic("that's a count"))
}

fn agenda_foot(it: Committee, reader: TestClient) -> List<Text> {
  tab = reader.open_tab("/debates/{it.id}?tab=agenda")
  expect tab.is_visible("Agenda: 2 unresolved disputes")
  tab.texts(css(".stand-ins li"))
}

test "a stand-in is shown the points to answer and what each fell to, even after a restart" {
  play(() => {
    it = cy_covering_ann()
    if each(false, true) {
      kill()
      start([])
    }

    (cy, ann, bo) = (Screens(it, it.cy), Screens(it, it.ann), Screens(it, it.bo))
    expect cy.sections() == ["Standing in for Ann"] and cy.cards() == ["Ann's #1", "Ann's #2"]
    expect cy.yours.texts(css(".standing-in [aria-label='Fell to'] b")) == ["#3", "#3"]
    expect (cy.count(), ann.count(), bo.count()) == (2, 2, 0)
    expect cy.list.is_visible("Defend 2 points, 2 as a stand-in")
    expect ann.sections() == [] and ann.cards() == ["Your #1", "Your #2"]
    expect ann.list.is_visible("Defend 2 of your points")
    expect bo.sections() == [] and it.debate().moves.size == 3
    for reader in [copy it.bo, copy it.ann, copy it.chair, copy it.cy] {
      expect agenda_foot(it, reader) == ["Cy stands in for Ann"]
    }
  })
}

test "a stand-in rebuts from the section, in their own name, and may cover several people" {
  play(() => {
    it = cy_covering_ann()
    (cy, ann, bo) = (Screens(it, it.cy), Screens(it, it.ann), Screens(it, it.bo))
    cy.yours.click(css(".standing-in #setback-1 button", text: "Rebut #3"))
    cy.yours.type("Your point, in one line", "The contract isn't signed")
    cy.yours.click("Post")
    wait(15s)
    expect it.letters() == "dssds" and it.debate().argument.points[4].author.name == "Cy"
    expect cy.yours.is_visible("There's nothing to answer for Ann.") and cy.cards() == []
    expect (cy.count(), ann.count(), bo.count()) == (0, 0, 1)

    it.set_stand_in("Bo", "Cy")
    wait(15s)
    expect cy.sections() == ["Standing in for Ann", "Standing in for Bo"]
    expect cy.cards() == ["Bo's #3"] and cy.count() == 1
  })
}

test "a point that's replied for leaves the section, and the section goes with the cover" {
  play(() => {
    it = cy_covering_ann()
    (cy, bo) = (Screens(it, it.cy), Screens(it, it.bo))
    if each(true, false) { contest(it.ann, it.id, 2, "No") } else { accept(it.ann, it.id, 2, [3]) }
    wait(15s)
    expect cy.cards() == ["Ann's #1"] and cy.count() == 1

    it.set_stand_in("Ann", "Bo")
    wait(15s)
    expect cy.sections() == [] and (cy.count(), bo.count()) == (0, 1)
    it.set_stand_in("Ann", none)
    wait(15s)
    expect bo.sections() == [] and bo.count() == 0
  })
}

test "cover isn't passed on to a stand-in's own stand-in" {
  play(() => {
    it = cy_covering_ann()
    _ = post(it.bo, it.id, "It was revalued", [post(it.cy, it.id, "The valuation is old", [0])])
    it.set_stand_in("Cy", "Bo")
    (cy, bo) = (Screens(it, it.cy), Screens(it, it.bo))
    expect cy.cards() == ["Your #4", "Ann's #1", "Ann's #2"] and cy.count() == 3
    expect cy.list.is_visible("Defend 3 points, 2 as a stand-in")
    expect bo.sections() == ["Standing in for Cy"] and bo.cards() == ["Cy's #4"] and bo.count() == 1

    // Cy still has Ann's to answer, and so isn't told that there's nothing left.
    accept(it.cy, it.id, 4, [5])
    wait(15s)
    expect cy.yours.texts(css(".alert")) == ["You have nothing of your own left to answer."]
  })
}

test "nothing is left to answer once either person has been unseated and seated again" {
  play(() => {
    it = cy_covering_ann()
    leaver = id_of(it.chair, each("Ann", "Cy"))
    it.chair.send(Server.chair.unseat(it.id, leaver))
    it.chair.send(Server.chair.seat(it.id, leaver))
    cy = Screens(it, it.cy)
    expect cy.sections() == [] and cy.count() == 0 and agenda_foot(it, it.bo) == []
  })
}

test "sections and the agenda's foot go by seat, and not by name or by when the stand-in was named" {
  play(() => {
    it = two_objections()
    for name in ["Bo", "Mei", "Ann"] { it.set_stand_in(name, "Cy") }
    expect Screens(it, it.cy).sections()
      == ["Standing in for Mei", "Standing in for Ann", "Standing in for Bo"]
    expect agenda_foot(it, it.bo)
      == ["Cy stands in for Mei", "Cy stands in for Ann", "Cy stands in for Bo"]
  })
}

test "a stand-in is shown what an undecided point hangs on" {
  play(() => {
    it = cy_covering_ann()
    it.ann.send(Server.points.attack(it.id, 1, 3))
    cy = Screens(it, it.cy)
    expect cy.yours.texts(css(".standing-in [aria-label='Hangs on'] b")) == ["#3", "#3"]
    expect cy.count() == 2
  })
}

test "a stand-in can only rebut, and can't reply for a point, aim it or withdraw it" {
  play(() => {
    it = cy_covering_ann()
    (before, cy) = (it.debate(), Screens(it, it.cy))
    expect cy.yours.texts(css(".standing-in button")) == ["Rebut #3", "Rebut #3"]
    expect accept(it.cy, it.id, 1, [3]) fails e and e.kind is :forbidden
    expect contest(it.cy, it.id, 1, "No") fails e and e.kind is :forbidden
    for call in [
      Server.points.attack(it.id, 1, 3),
      Server.points.drop_attack(it.id, 1, 0),
      Server.points.withdraw(it.id, 1),
    ] {
      expect it.cy.send(call) fails e and e.kind is :forbidden
    }

    expect it.debate() == before
    it.close()
    wait(15s)
    expect cy.cards() == ["Ann's #1", "Ann's #2"]
      and cy.yours.count(css(".standing-in button")) == 0
  })
}
