// Nobody's words reorder the text around them.
import test_tabs { BrowserTab, css }
import server/scenarios
import ../../../share/proposal { Line, Proposal }
import ../../chair
import ../../helpers/committee { Committee, accept, contest, post }
import ../../helpers/samples { one_objection }
import ../../main { play }
import ../../people { id_of }
import ../../points

with scenarios, test_tabs

// Whether this has right-to-left text or a control of direction that can act on its neighbors. It
// can't between U+2068 and U+2069, so long as nothing in there opens or ends such a pair.
fn can_reorder(text: Str) -> Bool {
  var is_isolated = false
  for c in text.chars {
    match c {
      '\u{2068}' if not is_isolated => is_isolated = true
      '\u{2069}' if is_isolated => is_isolated = false
      '\u{2066}'..='\u{2069}' => return true
      '\u{202a}'..='\u{202e}' | '\u{200f}' | 'א'..='ת' | '\u{660}'..='\u{669}' if not is_isolated =>
        return true
      else => {}
    }
  }

  is_isolated
}

test "a right-to-left override in a headline doesn't reach what follows it" {
  play(() => {
    it = one_objection()
    _ = post(it.bo, it.id, "It was revalued\u{202e}", [1])
    tab = it.ann.open_tab("/debates/{it.id}?tab={each("agenda", "yours", "points", "diagram")}")
    expect tab.screen().contains("It was revalued") and not can_reorder(tab.screen())
  })
}

// ## Whoever types it, and wherever it's shown

// The last two are for getting out of a pair that the page has put round them.
table Trick   | text: Str {
  hebrew      | "שלום"
  digits      | "\u{661}\u{662}"
  override    | "\u{202e}"
  early_end   | "\u{2069}\u{202e}"
  extra_start | "\u{202e}\u{2067}"
}

// Every name and every line has `trick` in it. Longer text is left out, since it always has a
// paragraph to itself.
//
//   #1 stands, since #2 falls to #3. #4 is contested, #5 is settled, and #7's acceptance has lapsed.
//   #10 and #11 are deadlocked. Ann and Bo stand in for each other, and Cy says nothing.
fn debate_with(trick: Str) -> Committee {
  line = Line.of("No {trick} 1") else panic("that's a line")
  proposal = Proposal { title: line, borrower: line, terms: line, summary: "" }
  it = Committee(proposal: proposal, surnames: List.filled(4, "x{trick}"))
  targets: List<List<Int>> = [[0], [1], [2], [0], [0], [4, 5], [0], [7], [7], [0], [10]]
  for index, own in targets {
    _ = post(if index + 1 is 2 | 6 | 8 | 9 | 11 { it.bo } else { it.ann }, it.id, line, own)
  }

  it.ann.send(Server.points.attack(it.id, 10, 11))
  contest(it.ann, it.id, 4, line)
  accept(it.ann, it.id, 5, [6])
  accept(it.ann, it.id, 7, [8, 9])
  it.bo.send(Server.points.withdraw(it.id, 8))
  it.set_stand_in("Ann", "Bo")
  it.set_stand_in("Bo", "Ann")
  it
}

// A screen's text and title once `buttons` have been pressed, if they have anything that can
// reorder.
fn loose_text(tab: BrowserTab, address: Str, buttons: [Str] = []) -> List<Text> {
  tab.visit(address)
  for button in buttons { tab.click(button) }
  (tab.texts(css("body")) + [tab.title()]).filter(text => can_reorder(text))
}

// Add a line for each new screen or dialog.
test "no name or line can reorder the text around it, on any screen" {
  set_time_limit(5m)
  play(() => {
    it = debate_with(Trick.all[each(0..Trick.all.size)].text)
    it.chair.send(Server.people.invite(it.debate().seats[1].name, "diש@example.com", :member))
    it.chair.send(Server.chair.seat(it.id, id_of(it.chair, "diש")))
    (ann, mei, at) = (it.ann.open_tab("/"), it.chair.open_tab("/"), "/debates/{it.id}")
    for name in ["diagram", "yours", "agenda", "points", "history"] {
      expect loose_text(ann, "{at}?tab={name}") == []
    }

    for button in [
      "Raise an objection",
      "Accept the rebuttals of #7",
      "Contest the rebuttals of #7",
      "Add an attack by #7",
      "Withdraw #1",
    ] {
      expect loose_text(ann, "{at}?tab=points", [button]) == []
    }

    expect loose_text(mei, at, ["Close debate"]) == []
    expect loose_text(mei, at, ["Seats and date"]) == []
    expect loose_text(mei, at, ["Seats and date", css(".seats li:first-child .stand-in")]) == []
    expect not mei.texts(css("option")).any(option => can_reorder(option))
    for address in ["/", "/new", "/people"] { expect loose_text(mei, address) == [] }

    // These refusals have a name in them.
    expect it.bo.send(Server.points.withdraw(it.id, 1)) fails e and not can_reorder(e.message)
    expect it.chair.send(Server.people.invite("Di", "diש@example.com", :member)) fails e
      and not can_reorder(e.message)

    it.close()
    expect loose_text(ann, at) == [] and loose_text(ann, "/") == []
  })
}
