// The moves that brought a debate to where it is, and the difference that a move makes.
import ./argument { Argument, Status }
import ./point { Point, Reply, proposal_number }

pub type Action =
  | posted(targets: List<Int>)
  | attacked(target: Int)
  | dropped(target: Int)
  | withdrew
  | replied(reply: Reply)

// Something that the author of point `number` did with it.
pub data Move { number: Int, action: Action, at: Moment }

// ## What a history says

pub spec fn post_count(moves: [Move]) -> Int { moves.count(move => move.action is :posted(_)) }

// Points are posted in the order of their numbers, and nothing is done with one before that.
pub spec fn is_playable(moves: [Move]) -> Bool {
  move = moves.last() else return true
  earlier = moves[..moves.size - 1]
  is_playable(earlier)
    and if move.action is :posted(_) {
      move.number == post_count(earlier) + 1
    } else {
      1 <= move.number <= post_count(earlier)
    }
}

spec fn targets_after(moves: [Move], number: Int) -> [Int] {
  move = moves.last() else return []
  earlier = targets_after(moves[..moves.size - 1], number)
  if move.number != number { return earlier }
  match move.action {
    :posted(targets) => targets
    :attacked(target) => earlier + [target]
    :dropped(target) => earlier.filter(other => other != target)
    :withdrew | :replied(_) => earlier
  }
}

spec fn is_withdrawn_after(moves: [Move], number: Int) -> Bool {
  move = moves.last() else return false
  earlier = is_withdrawn_after(moves[..moves.size - 1], number)
  if move.number != number { return earlier }
  match move.action {
    :posted(_) => false
    :withdrew => true
    else => earlier
  }
}

pub spec fn reply_after(moves: [Move], number: Int) -> Reply? {
  move = moves.last() else return none
  earlier = reply_after(moves[..moves.size - 1], number)
  if move.number != number { return earlier }
  match move.action {
    :posted(_) => none
    :replied(reply) => reply
    else => earlier
  }
}

// Whether `moves` leave point `number` like this.
pub spec fn leave_point_as(moves: [Move], number: Int, targets: [Int], is_withdrawn: Bool) -> Bool {
  targets == targets_after(moves, number) and is_withdrawn == is_withdrawn_after(moves, number)
}

// Whether `moves` are the whole story of `points`.
pub spec fn lead_to(moves: [Move], points: [Point]) -> Bool {
  is_playable(moves)
    and points.size == post_count(moves) + 1
    and (every n in 1..points.size {
      leave_point_as(moves, n, points[n].targets, points[n].is_withdrawn)
        and points[n].reply == reply_after(moves, n)
    })
}

// ## Replaying it

// The argument as it was after `moves`. `points` are the debate's points as they are now.
pub fn replay(points: [Point], moves: [Move]) -> Argument {
  // The start of a history gives the points as those moves left them, and all of it gives `points`.
  claim if is_playable(moves) { lead_to(moves, result.points) }
  claim if lead_to(moves, points) { result.points == points }
  claim result.has_true_labels()

  var earlier: List<Point> = [copy points[proposal_number]]
  for done, move in moves {
    invariant if is_playable(moves) { lead_to(moves[..done], earlier) }
    invariant if is_playable(moves) {
      earlier.size <= points.size
        and earlier[0] == points[0]
        and (every n in 0..earlier.size { is_same_point(earlier[n], points[n]) })
    }

    prove if is_playable(moves) { is_playable(moves[..done + 1]) } by {
      start_is_playable(moves, done + 1)
    }

    if move.action is :posted(_) {
      earlier.push(Point { ..points[move.number], is_withdrawn: false, reply: none })
    }

    apply(edit earlier[move.number], move.action)
  }

  Argument(earlier)
}

spec fn is_same_point(a: Point, b: Point) -> Bool {
  a.number == b.number
    and a.author == b.author
    and a.posted_at == b.posted_at
    and a.wording == b.wording
}

proof fn start_is_playable(moves: [Move], count: Int) {
  require is_playable(moves), 0 <= count <= moves.size
  claim is_playable(moves[..count])

  if count < moves.size { start_is_playable(moves[..moves.size - 1], count) }
}

fn apply(edit point: Point, action: Action) {
  match action {
    :posted(targets) => point.targets = targets
    :attacked(target) => point.targets.push(target)
    :dropped(target) => point.targets.retain(other => other != target)
    :withdrew => point.is_withdrawn = true
    :replied(reply) => point.reply = reply
  }
}

// A point's new status.
pub data Effect { key number: Int, status: Status }

// The points whose statuses differ. One that `after` adds or withdraws is the cause, so it's left
// out.
pub fn effects(before: Argument, after: Argument) -> List<Effect> {
  var found = List<Effect>()
  for number, was in before.statuses {
    status = after.statuses[number]
    if status != was and status != :withdrawn { found.push(Effect { number, status }) }
  }

  found
}

// What would change if the author of point `number` did this with it.
pub fn effects_of(argument: Argument, number: Int, action: Action) -> List<Effect> {
  var points = copy argument.points
  apply(edit points[number], action)
  effects(argument, Argument(points))
}

pub fn effects_of_posting(argument: Argument, targets: [Int]) -> List<Effect> {
  effects(argument, after_posting(argument, targets))
}

// The argument with a new point that attacks `targets`. Its words and its author don't matter.
pub fn after_posting(argument: Argument, targets: [Int]) -> Argument {
  spec is_valid = argument.is_sound()
    and targets.all_distinct(target => target)
    and (every target in targets { 0 <= target < argument.points.size })
  claim if is_valid { result.is_sound() }
  claim result.points.size == argument.points.size + 1
  claim result.points[..argument.points.size] == argument.points
  claim result.points[argument.points.size].targets == targets

  // Nothing attacks the new point yet, so all that it attacks is defeated.
  claim if is_valid { result.has_status(argument.points.size, :standing) }
  claim if is_valid {
    every target in targets {
      argument.points[target].is_withdrawn or result.has_status(target, :defeated)
    }
  }

  var points = copy argument.points
  points.push(Point { ..points[proposal_number], number: points.size, targets })
  Argument(points)
}
