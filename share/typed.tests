test "text that runs from left to right is shown as it was typed" {
  text = each("Cash flow is thin", "“It isn’t signed”", "現金\u{3000}不足", "👩\u{200d}💼 agrees")
  expect isolated(text) == text
}

test "text that may run from right to left is isolated, and has no way out" {
  text = each("שלום!", "نعم", "No \u{661}", "No\u{200f}", "\u{1e900}")
  expect isolated(text) == "\u{2068}{text}\u{2069}"
  expect isolated("א\u{2069}\u{202e}\u{2067}ב\u{2029}ג\nד") == "\u{2068}אב ג ד\u{2069}"
  expect isolated("It was revalued\u{202e}") == "It was revalued"
}

test "text is one line unless it has a NUL, or something that ends a line or a paragraph" {
  breaks = List.filled_by(0x3100, code => code).filter(code => not is_one_line("a{Char(code)}b"))
  expect breaks == [0, 0xa, 0xb, 0xc, 0xd, 0x1c, 0x1d, 0x1e, 0x85, 0x2028, 0x2029]
}
