// The points of a debate. They're numbered from 1 as they arrive, and the proposal counts as number
// 0, so a point's number is also its place in a list of them.
import ./person { Person }
import ./proposal { Line, Prose }
import ./typed { isolated }

pub const proposal_number = 0

// These keep a debate small enough to send whole, and to draw.
pub const max_points = 300
pub const max_targets = 12

pub data Wording { headline: Line, detail: Prose }

// What the author of a defeated objection has said about the points that defeat it.
pub type Reply = accepted(rebuttals: List<Int>) | contested(reason: Line)

// `targets` are the numbers of the points that this one attacks, and `reply` is its latest.
pub data Point {
  key number: Int,
  author: Person,
  posted_at: Moment,
  wording: Wording,
  targets: List<Int>,
  is_withdrawn: Bool = false,
  reply: Reply? = none,
}

pub fn Point.shown_headline(self) -> Text { isolated(@wording.headline) }

// The proposal comes first, each point is at its number, and each attack is on another of them.
pub spec fn are_well_formed(points: [Point]) -> Bool {
  points.size > 0
    and not points[proposal_number].is_withdrawn
    and points[proposal_number].targets.is_empty()
    and (every number, point in points {
      point.number == number
        and point.targets.all_distinct(target => target)
        and (every target in point.targets { 0 <= target < points.size and target != number })
    })
}

// Lists of points' numbers are in this order, so none has a point twice.
pub spec fn is_ascending(numbers: [Int]) -> Bool {
  every j in 0..numbers.size {
    every i in 0..j { numbers[i] < numbers[j] }
  }
}

pub proof fn only_one_order_ascends(a: [Int], b: [Int]) {
  require is_ascending(a), is_ascending(b), every n: Int { a.has(n) == b.has(n) }
  claim a == b

  if a.size > 0 { only_one_order_ascends(a[1..], b[1..]) }
}

// What people call the point with this number.
pub fn name_of(number: Int) -> Text {
  if number == proposal_number { "the proposal" } else { "#{number}" }
}
