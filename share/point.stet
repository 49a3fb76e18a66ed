// The points of a debate. They're numbered from 1 as they arrive, and the proposal counts as number
// 0, so a point's number is also its place in a list of them.
import ./person { Person }
import ./proposal { Line, Prose }

pub const proposal_number = 0

// These keep a debate small enough to send whole, and to draw.
pub const max_points = 300
pub const max_targets = 12

pub data Wording { headline: Line, detail: Prose }

// `targets` are the numbers of the points that this one attacks.
pub data Point {
  key number: Int,
  author: Person,
  posted_at: Moment,
  wording: Wording,
  targets: List<Int>,
  is_withdrawn: Bool = false,
}

// What people call the point with this number.
pub fn name_of(number: Int) -> Text {
  if number == proposal_number { "the proposal" } else { "#{number}" }
}
