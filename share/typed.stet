// Keeps a name or a line that someone has typed from acting on the text around it.
import calls

// This isn't a rule of Line or UserName, since earlier versions saved some that break it.
pub fn is_one_line(text: Str) -> Bool { not text.chars.list().any(is_break) }

// `field` is where a form shows the refusal.
pub fn check_one_line(text: Str, field: Str) {
  claim succeeds == is_one_line(text)

  if not is_one_line(text) {
    fail calls.invalid("Keep this to one line, with no line break or NUL in it.", field: field)
  }
}

// Show every name and line through this. Most come back as they are. One that could run from right
// to left is put between the two marks that isolate it, having lost whatever could get out of them.
// A <bdi> wouldn't do, since a typed mark can end that too.
pub fn isolated(text: Str) -> Text {
  var plain = "", needs_marks = false
  for c in text.chars {
    if is_direction_control(c) { continue }
    plain.push_char(if is_break(c) { ' ' } else { c })
    needs_marks = needs_marks or is_right_to_left(c)
  }

  if needs_marks { "\u{2068}{plain}\u{2069}" } else { plain }
}

// A NUL, or whatever Unicode says ends a line or a paragraph.
fn is_break(c: Char) -> Bool {
  c is '\0' | '\n'..='\r' | '\u{1c}'..='\u{1e}' | '\u{85}' | '\u{2028}' | '\u{2029}'
}

// The embeddings, overrides and isolates.
fn is_direction_control(c: Char) -> Bool { c is '\u{202a}'..='\u{202e}' | '\u{2066}'..='\u{2069}' }

// The ranges that Unicode keeps for right-to-left scripts, and the right-to-left mark.
fn is_right_to_left(c: Char) -> Bool {
  c is '\u{590}'..='\u{8ff}' | '\u{200f}' | '\u{fb1d}'..='\u{fdff}' | '\u{fe70}'..='\u{fefe}'
    | '\u{10800}'..='\u{10fff}' | '\u{1e800}'..='\u{1efff}'
}
