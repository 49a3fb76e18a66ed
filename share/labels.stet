// Works out which points stand. In the literature on argument, this is the grounded labeling.
import ./point { Point, is_ascending }

pub type Label = standing | defeated | undecided

// ## The rule

pub spec fn attacks(points: [Point], attacker: Int, target: Int) -> Bool {
  0 <= attacker < points.size
    and not points[attacker].is_withdrawn
    and points[attacker].targets.has(target)
}

// A point stands when all its attackers are defeated, and falls when any attacker stands.
spec fn follows_rule(points: [Point], labels: [Label]) -> Bool {
  labels.size == points.size
    and (every target in 0..points.size {
      (labels[target] == :standing) == (every a in 0..points.size {
        if attacks(points, a, target) { labels[a] == :defeated }
      })
        and (labels[target] == :defeated)
          == (any a in 0..points.size { attacks(points, a, target) and labels[a] == :standing })
    })
}

// Two points that attack each other would follow the rule with either as the winner. So a point is
// only decided if every way of following the rule agrees on it.
spec fn takes_no_side(points: [Point], labels: [Label]) -> Bool {
  every other: List<Label> {
    if follows_rule(points, other) {
      every i in 0..points.size { labels[i] == :undecided or labels[i] == other[i] }
    }
  }
}

// ## Working it out

// For each point, the numbers of the points that attack it, in order.
pub fn attackers_of(points: [Point]) -> List<List<Int>> {
  claim result.size == points.size
  claim every target in 0..points.size {
    every a: Int { result[target].has(a) == attacks(points, a, target) }
  }

  claim if every point in points { point.targets.all_distinct(target => target) } {
    every own in result { is_ascending(own) }
  }

  var attackers = List.filled(points.size, List<Int>())
  for attacker, point in points {
    if point.is_withdrawn { continue }
    for done, target in point.targets {
      // So far it has the attacks of the earlier points, and those of this one that are done.
      invariant every t in 0..points.size {
        every a: Int {
          attackers[t].has(a)
            == ((a < attacker and attacks(points, a, t))
              or (a == attacker and point.targets[..done].has(t)))
        }
      }

      if 0 <= target < attackers.size { attackers[target].push(attacker) }
    }
  }

  attackers
}

// Every point starts undecided, and is decided once its attackers' labels leave no choice.
pub fn label(points: [Point]) -> List<Label> {
  claim follows_rule(points, result)
  claim takes_no_side(points, result)
  claim terminates
  claim never panics

  attackers = attackers_of(points)
  var labels = List.filled(points.size, Label.undecided)
  loop {
    // A label that's been given is never taken back, so each round leaves fewer undecided.
    invariant labels.size == points.size and takes_no_side(points, labels)
    invariant every i in 0..labels.size {
      labels[i] == :undecided or labels[i] == verdict(attackers[i], labels)
    }

    decreases labels.count(it => it == :undecided)

    next = attackers.map(own => verdict(own, labels))
    if next == labels { return labels }
    proof deciding_makes_progress(labels, next)
    labels = next
  }
}

fn verdict(attackers: [Int], labels: [Label]) -> Label {
  proved require every attacker in attackers { 0 <= attacker < labels.size }
  claim never panics

  if attackers.all(attacker => labels[attacker] == :defeated) { return :standing }
  if attackers.any(attacker => labels[attacker] == :standing) { :defeated } else { :undecided }
}

proof fn deciding_makes_progress(labels: [Label], next: [Label]) {
  require next.size == labels.size
  require every i in 0..labels.size { labels[i] == :undecided or labels[i] == next[i] }
  claim next.count(it => it == :undecided) <= labels.count(it => it == :undecided)
  claim next == labels or next.count(it => it == :undecided) < labels.count(it => it == :undecided)

  if labels.size > 0 { deciding_makes_progress(labels[1..], next[1..]) }
}

// ## What follows from the rule

// The harm that a wrong label would do: a point and its attacker are never both shown as standing,
// and nobody is told that their point has fallen without a standing point to blame.
pub proof fn labels_are_fair(points: [Point], attacker: Int, target: Int) {
  require 0 <= target < points.size
  claim if attacks(points, attacker, target) {
    label(points)[attacker] != :standing or label(points)[target] != :standing
  }

  claim if label(points)[target] == :defeated {
    any a in 0..points.size { attacks(points, a, target) and label(points)[a] == :standing }
  }
}

// `replied` has the same points as `points`, with any replies at all.
pub proof fn replies_change_no_label(points: [Point], replied: [Point]) {
  require replied.size == points.size
  require every i in 0..points.size { replied[i] == Point { ..points[i], reply: replied[i].reply } }
  claim label(replied) == label(points)

  prove follows_rule(points, label(replied)) and follows_rule(replied, label(points))
}

// `shuffled` has the same points and attacks as `points`, in another order. Point i has gone to
// `moved_to[i]`, and `came_from` leads back.
pub proof fn order_makes_no_difference(
  points: [Point],
  shuffled: [Point],
  moved_to: [Int],
  came_from: [Int],
) {
  require is_reordering(points, shuffled, moved_to, came_from)
  require is_reordering(shuffled, points, came_from, moved_to)
  claim every i in 0..points.size { label(points)[i] == label(shuffled)[moved_to[i]] }

  reordering_follows_rule(points, shuffled, moved_to, came_from, label(shuffled))
  reordering_follows_rule(shuffled, points, came_from, moved_to, label(points))
}

spec fn is_reordering(points: [Point], shuffled: [Point], to: [Int], back: [Int]) -> Bool {
  to.size == points.size
    and back.size == shuffled.size
    and (every i in 0..points.size { 0 <= to[i] < shuffled.size and back[to[i]] == i })
    and (every a in 0..points.size {
      every b in 0..points.size { attacks(points, a, b) == attacks(shuffled, to[a], to[b]) }
    })
}

proof fn reordering_follows_rule(
  points: [Point],
  shuffled: [Point],
  to: [Int],
  back: [Int],
  labels: [Label],
) {
  require is_reordering(points, shuffled, to, back) and is_reordering(shuffled, points, back, to)
  require follows_rule(shuffled, labels)
  claim follows_rule(points, to.map(i => labels[i]))
}
