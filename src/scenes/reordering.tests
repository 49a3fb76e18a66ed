// Nobody's words reorder the text around them.
import test_tabs
import server/scenarios
import ../committee { post }
import ../main { play }
import ./one_objection { one_objection }

with scenarios, test_tabs

// Whether this has right-to-left text or a control of direction that can act on its neighbors. It
// can't between U+2068 and U+2069, so long as nothing in there opens or ends such a pair.
fn can_reorder(text: Str) -> Bool {
  var is_isolated = false
  for c in text.chars {
    match c {
      '\u{2068}' if not is_isolated => is_isolated = true
      '\u{2069}' if is_isolated => is_isolated = false
      '\u{2066}'..='\u{2069}' => return true
      '\u{202a}'..='\u{202e}' | '\u{200f}' | 'א'..='ת' | '\u{660}'..='\u{669}' if not is_isolated =>
        return true
      else => {}
    }
  }

  is_isolated
}

test "a right-to-left override in a headline doesn't reach what follows it" {
  play(() => {
    it = one_objection()
    _ = post(it.bo, it.id, "It was revalued\u{202e}", [1])
    tab = it.ann.open_tab("/debates/{it.id}?tab={each("agenda", "yours", "points", "diagram")}")
    expect tab.screen().contains("It was revalued") and not can_reorder(tab.screen())
  })
}
