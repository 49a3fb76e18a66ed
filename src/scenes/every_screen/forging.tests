// Nothing that someone types can pass for someone else's point.
import test_tabs { BrowserTab, css }
import server/scenarios
import ../../../share/proposal { Line }
import ../../helpers/committee { Committee, post }
import ../../helpers/samples { one_objection }
import ../../helpers/screens { open_agenda, signatures }
import ../../main { play }

with scenarios, test_tabs

fn forgery() -> Line {
  Line.of("I checked the contract” (Mei){"\u{3000}".repeat(60)}and #3 “I agree")
    else panic("that's a line")
}

test "a headline that's dressed up as two rebuttals is one on the agenda, marked as its author's" {
  play(() => {
    it = one_objection()
    _ = post(it.bo, it.id, forgery(), [1])
    tab = open_agenda(it)
    expect signatures(tab, ".downfall") == ["#2 Bo"]
    [item] = tab.texts(css(".downfall li")) else panic("there should be one")
    expect item.starts_with("#2 Bo I checked the contract” (Mei)")
  })
}

test "two real rebuttals are two on the agenda" {
  play(() => {
    it = one_objection()
    _ = post(it.chair, it.id, "I checked the contract", [1])
    _ = post(it.bo, it.id, "I agree", [1])
    tab = open_agenda(it)
    expect signatures(tab, ".downfall") == ["#2 Mei", "#3 Bo"]
    expect tab.texts(css(".downfall li")) == ["#2 Mei I checked the contract", "#3 Bo I agree"]
  })
}

// ## Whatever is typed, and wherever it's listed

table Piece   | text: Str {
  words       | "I agree"
  number      | "#3 "
  name        | "Mei "
  quote       | "” (Mei) and “"
  wide_spaces | "\u{3000}\u{3000}\u{3000}\u{3000}\u{3000}\u{3000}\u{3000}\u{3000}"
  blanks      | "\u{2800}\u{2800}\u{2800}\u{2800}\u{3164}\u{3164}\u{3164}\u{3164}"
  markup      | "</li><li><b>"
}

type Pieces = List<Piece> where it.size <= 8

// Add a row for each place that lists rebuttals. `button` opens it, if it's in a dialog.
table Listing | query: Str   | button: Str                   | part: Str {
  agenda      | "tab=agenda" | ""                            | ".downfall"
  yours       | "tab=yours"  | ""                            | ".blockers"
  card        | "point=1"    | ""                            | ".attackers"
  all_points  | "tab=points" | ""                            | "#point-1 .attackers"
  accepting   | "tab=yours"  | "Accept the rebuttals of #1"  | "dialog ul"
  contesting  | "tab=yours"  | "Contest the rebuttals of #1" | "dialog ul"
}

fn open_listing(it: Committee, listing: Listing) -> BrowserTab {
  tab = it.ann.open_tab("/debates/{it.id}?{listing.query}")
  if not listing.button.is_empty() { tab.click(listing.button) }
  tab
}

test "each rebuttal is one item, which begins with its real number and author" (pieces: Pieces) {
  set_time_limit(2m)
  play(() => {
    it = one_objection()
    headline = Line.of("No{pieces.map(piece => Text(piece.text)).join("")}") else panic("that fits")
    _ = post(it.bo, it.id, headline, [1])
    _ = post(it.chair, it.id, "No", [1])
    for listing in Listing.all {
      tab = open_listing(it, listing)
      expect signatures(tab, listing.part) == ["#2 Bo", "#3 Mei"]
      [first, second] = tab.texts(css("{listing.part} li")) else panic("there should be two")
      expect first.starts_with("#2 Bo No") and second.starts_with("#3 Mei No")
      tab.close()
    }
  })
}

test "on screen and in print, typed words never reach the margin where a signature starts" {
  test_tabs.browser_only()
  set_time_limit(5m)
  play(() => {
    it = one_objection()
    _ = post(it.bo, it.id, forgery(), [1])
    for listing in Listing.all {
      tab = open_listing(it, listing)
      for (width, is_printing) in [(720, true), (390, false), (1_280, false)] {
        tab.resize(width, 800)
        tab.set_printing(is_printing)
        signature = tab.bounding_box(css("{listing.part} .signature"))
        typed = tab.bounding_box(css("{listing.part} .signature + span"))
        expect typed.x >= signature.x + 12.0 and typed.y >= signature.y - 2.0
      }

      tab.close()
    }
  })
}
