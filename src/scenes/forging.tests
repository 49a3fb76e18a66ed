// Nothing that someone types can pass for someone else's point.
import test_tabs { BrowserTab, css }
import server/scenarios
import ../../share/proposal { Line }
import ../committee { Committee, post }
import ../main { play }
import ./one_objection { one_objection }

with scenarios, test_tabs

// The number and author that each point in that part of the page is marked with.
pub fn signatures(tab: BrowserTab, part: Str) -> List<Text> { tab.texts(css("{part} .signature")) }

fn forgery() -> Line {
  Line.of("I checked the contract” (Mei){"\u{3000}".repeat(60)}and #3 “I agree")
    else panic("that's a line")
}

fn agenda_of(it: Committee) -> BrowserTab { it.chair.open_tab("/debates/{it.id}?tab=agenda") }

test "a headline that's dressed up as two rebuttals is one on the agenda, marked as its author's" {
  play(() => {
    it = one_objection()
    _ = post(it.bo, it.id, forgery(), [1])
    tab = agenda_of(it)
    expect signatures(tab, ".downfall") == ["#2 Bo"]
    [item] = tab.texts(css(".downfall li")) else panic("there should be one")
    expect item.starts_with("#2 Bo I checked the contract” (Mei)")
  })
}

test "two real rebuttals are two on the agenda" {
  play(() => {
    it = one_objection()
    _ = post(it.chair, it.id, "I checked the contract", [1])
    _ = post(it.bo, it.id, "I agree", [1])
    tab = agenda_of(it)
    expect signatures(tab, ".downfall") == ["#2 Mei", "#3 Bo"]
    expect tab.texts(css(".downfall li")) == ["#2 Mei I checked the contract", "#3 Bo I agree"]
  })
}
