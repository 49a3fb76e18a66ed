// What a debate is about. A form shows the message that follows each `where`.

pub type Line = Text
  where not it.is_blank() and it.char_count() <= 140, "Write one line, of up to 140 characters."

pub type Prose = Text where it.char_count() <= 5_000, "Keep this to 5,000 characters."

pub data Proposal { title: Line, borrower: Line, terms: Line, summary: Prose }
