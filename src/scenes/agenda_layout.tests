// Where the agenda puts a fallen point's headline. These need a layout, so they only run with
// --browser.
import test_tabs { BrowserTab, css }
import server/scenarios
import ../helpers/committee { Committee, accept, post }
import ../main { play }

with scenarios, test_tabs

// #2 is a rebuttal that failed, and #4 an objection that's settled.
fn agenda_with_downfalls() -> BrowserTab {
  it = Committee()
  _ = post(it.ann, it.id, "Cash flow won't cover the repayments", [0])
  _ = post(it.bo, it.id, "The new contract adds $400k a year", [1])
  _ = post(it.ann, it.id, "That contract hasn't been signed", [2])
  _ = post(it.ann, it.id, "The valuation is three years old", [0])
  _ = post(it.bo, it.id, "It was revalued in January at $3.9m", [4])
  accept(it.ann, it.id, 4, [5])
  it.bo.open_tab("/debates/{it.id}?tab=agenda")
}

test "a fallen point's headline has its whole row, and what it fell to is beneath it" {
  test_tabs.browser_only()
  set_time_limit(5m)
  play(() => {
    tab = agenda_with_downfalls()
    for is_printing in [false, true] {
      tab.set_printing(is_printing)
      for width in [390, 768, 1_280, 1_920] {
        tab.resize(width, 1_000)
        for row in [".agenda .links > li", ".settled .links > li"] {
          headline = tab.bounding_box(css("{row} .point-link"))
          expect headline.width == tab.bounding_box(css(row)).width
          expect tab.bounding_box(css("{row} .downfall")).y >= headline.y + headline.height

          // Only a word that's wider than its row is split, and these all fit in two rows.
          line_count =
            (headline.height / tab.bounding_box(css("{row} .point-link b")).height).floor()
          expect line_count <= if width == 390 { 2.0 } else { 1.0 }
        }
      }
    }
  })
}
