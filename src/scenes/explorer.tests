// Choosing a point, which brings its card into view. Tests that need a layout only run with
// --browser.
import test_tabs { BrowserTab, css }
import server/scenarios { wait }
import ../helpers/committee { Committee, post }
import ../helpers/samples { cold_store, one_objection }
import ../main { play }

with scenarios, test_tabs

test "a card or a link selects its point, and a number that isn't there selects the proposal" {
  play(() => {
    it = cold_store()
    tab = it.ann.open_tab("/debates/{it.id}?point=99")
    expect tab.texts(css(".point > header b")) == ["The proposal"]
    tab.click("#4, defeated: The new contract adds $400k a year")
    expect tab.is_visible("That lifts cover to 1.4x.") and tab.address().ends_with("?point=4")
    tab.click(css(".attackers a"))
    expect tab.texts(css(".node[aria-pressed=true] b")) == ["#6"]
  })
}

// Ann has posted 25 objections, and Bo has posted #26 against #25.
fn tall_debate() -> Committee {
  it = one_objection()
  for _ in 2..=25 { _ = post(it.ann, it.id, "Too risky", [0]) }
  _ = post(it.bo, it.id, "It's secured", [25])
  it
}

fn sized_tab(tab: BrowserTab, width: Int, height: Int) -> BrowserTab {
  tab.resize(width, height)
  tab
}

fn node(number: Int) -> Text { css(".node[aria-label^='#{number},']") }

// Whether all of it is in the window, and clear of the bars along the top and the bottom.
fn is_in_view(tab: BrowserTab, target: Str, height: Int) -> Bool {
  (box, header) = (tab.bounding_box(target), tab.bounding_box(css(".shell > header")))
  nav = tab.bounding_box(css(".shell > header nav"))
  bottom = if nav.y > F64(height) / 2.0 { nav.y } else { F64(height) }
  box.y >= max(header.y + header.height, 0.0) and box.y + box.height <= bottom
}

fn shows_card(tab: BrowserTab, number: Int, height: Int) -> Bool {
  ["header", "h3"].all(part => is_in_view(tab, css("#point-{number} > {part}"), height))
}

test "in a narrow window, a click in the diagram shows that card, and one press goes back" {
  test_tabs.browser_only()
  set_time_limit(5m)
  play(() => {
    it = tall_debate()
    tab = sized_tab(it.bo.open_tab("/debates/{it.id}"), 900, 800)
    tab.click(node(2))
    expect shows_card(tab, 2, 800)
    tab.click("Back to the diagram")
    expect is_in_view(tab, node(2), 800)
  })
}

test "on a phone, a link shows that card, and a debate still opens at its top" {
  test_tabs.browser_only()
  set_time_limit(5m)
  play(() => {
    it = tall_debate()
    tab = sized_tab(it.ann.open_tab("/debates/{it.id}?tab=yours"), 390, 800)
    tab.click(css(".blockers a"))
    expect shows_card(tab, 26, 800)

    tab.click("Debates")
    tab.click("Cold store")
    expect tab.bounding_box(css("html")).y == 0.0
  })
}

test "the keyboard goes to the card and back, but only where that's below the diagram" {
  play(() => {
    (it, width) = (one_objection(), each(959, 960))
    tab = sized_tab(it.bo.open_tab("/debates/{it.id}"), width, 800)
    tab.press_in(node(1), "enter")
    expect tab.is_visible("Back to the diagram") == (width == 959)
    if width == 959 {
      expect tab.is_focused("Back to the diagram")
      tab.press("enter")
    }

    expect tab.is_focused(node(1)) and tab.count(css("#point-1")) == 1
  })
}

// ## At any size, and by any way

// The card moves beside the diagram at 960.
fn each_size() -> (Int, Int) {
  each((390, 800), (800, 360), (959, 800), (960, 800), (1_280, 420))
}

fn top_of(tab: BrowserTab, target: Str) -> F64 { tab.bounding_box(target).y }

test "any point that's chosen in the diagram shows its card, with a way back to the same place" {
  test_tabs.browser_only()
  set_time_limit(5m)
  play(() => {
    (it, (width, height)) = (tall_debate(), each_size())
    tab = sized_tab(it.bo.open_tab("/debates/{it.id}"), width, height)
    for number in [1, 13, 13, 26] {
      tab.hover(node(number))
      place = top_of(tab, node(number))
      tab.click(node(number))
      expect shows_card(tab, number, height)
      if tab.is_visible("Back to the diagram") {
        tab.click("Back to the diagram")
        expect (top_of(tab, node(number)) - place).abs() < 1.0
      }

      expect is_in_view(tab, node(number), height) and tab.is_focused(node(number))
      wait(1s)
    }
  })
}

test "any link to a point shows its card" {
  test_tabs.browser_only()
  set_time_limit(5m)
  play(() => {
    (it, (width, height)) = (tall_debate(), each_size())
    tab = sized_tab(it.ann.open_tab("/debates/{it.id}"), width, height)
    for (query, link, number) in [
      ("tab=yours", ".blockers a", 26),
      ("tab=yours&point=26", ".blockers a", 26),
      ("tab=points", "#point-1 .targets a", 0),
      ("point=26", ".targets a", 25),
      ("point=25", ".targets a", 0),
      ("point=0", ".attackers li:last-child a", 25),
    ] {
      tab.visit("/debates/{it.id}?{query}")
      tab.click(css(link))
      expect shows_card(tab, number, height)
    }

    // This is a link from outside the app.
    tab.visit("/debates/{it.id}?point=13")
    expect shows_card(tab, 13, height)
  })
}

test "other people's moves leave the page where it is" {
  test_tabs.browser_only()
  set_time_limit(5m)
  play(() => {
    (it, (width, height)) = (tall_debate(), each_size())

    // The address names a point that's yet to be posted.
    tab = sized_tab(it.bo.open_tab("/debates/{it.id}?point=27"), width, height)
    tab.hover(node(13))
    place = top_of(tab, node(13))
    _ = post(it.ann, it.id, "Too risky", [0])
    wait(2s)
    expect tab.count(css("#point-27")) == 1 and (top_of(tab, node(13)) - place).abs() < 1.0

    tab.click(node(13))
    card = top_of(tab, css("#point-13"))
    _ = post(it.ann, it.id, "Too risky", [0])
    wait(2s)
    expect tab.count(node(28)) == 1 and (top_of(tab, css("#point-13")) - card).abs() < 1.0
  })
}
