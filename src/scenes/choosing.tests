// Choosing a point brings its card into view. These need a layout, so they only run with --browser.
import test_tabs { BrowserTab, css }
import server/scenarios { wait }
import ../committee { Committee, post }
import ../main { play }
import ./one_objection { one_objection }

with scenarios, test_tabs

// Ann has posted 25 objections, and Bo has posted #26 against #25.
fn tall_debate() -> Committee {
  it = one_objection()
  for _ in 2..=25 { _ = post(it.ann, it.id, "Too risky", [0]) }
  _ = post(it.bo, it.id, "It's secured", [25])
  it
}

fn sized_tab(tab: BrowserTab, width: Int, height: Int) -> BrowserTab {
  tab.resize(width, height)
  tab
}

fn node(number: Int) -> Text { css(".node[aria-label^='#{number},']") }

// Whether all of it is in the window, and clear of the bars along the top and the bottom.
fn is_in_view(tab: BrowserTab, target: Str, height: Int) -> Bool {
  (box, header) = (tab.bounding_box(target), tab.bounding_box(css(".shell > header")))
  nav = tab.bounding_box(css(".shell > header nav"))
  bottom = if nav.y > F64(height) / 2.0 { nav.y } else { F64(height) }
  box.y >= max(header.y + header.height, 0.0) and box.y + box.height <= bottom
}

fn shows_card(tab: BrowserTab, number: Int, height: Int) -> Bool {
  ["header", "h3"].all(part => is_in_view(tab, css("#point-{number} > {part}"), height))
}

test "in a narrow window, a click in the diagram shows that card, and one press goes back" {
  test_tabs.browser_only()
  set_time_limit(5m)
  play(() => {
    it = tall_debate()
    tab = sized_tab(it.bo.open_tab("/debates/{it.id}"), 900, 800)
    tab.click(node(2))
    expect shows_card(tab, 2, 800)
    tab.click("Back to the diagram")
    expect is_in_view(tab, node(2), 800)
  })
}

test "on a phone, a link shows that card, and a debate still opens at its top" {
  test_tabs.browser_only()
  set_time_limit(5m)
  play(() => {
    it = tall_debate()
    tab = sized_tab(it.ann.open_tab("/debates/{it.id}?tab=yours"), 390, 800)
    tab.click(css(".blockers a"))
    expect shows_card(tab, 26, 800)

    tab.click("Debates")
    tab.click("Cold store")
    expect tab.bounding_box(css("html")).y == 0.0
  })
}
