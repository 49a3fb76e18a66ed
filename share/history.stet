// The moves that brought a debate to where it is, and the difference that a move makes.
import json { Json }
import ./argument { Argument, Status }
import ./point { Point, proposal_number }

pub type Action =
  | posted(targets: List<Int>)
  | attacked(target: Int)
  | dropped(target: Int)
  | withdrew

// Something that the author of point `number` did with it.
pub data Move { number: Int, action: Action, at: Moment }

// A move is saved as it is, and all of it is meant for anyone who can see its debate.
pub Move is Json
pub Action is Json

// The argument as it was after `moves`. `points` are the debate's points as they are now.
pub fn replay(points: [Point], moves: [Move]) -> Argument {
  var earlier: List<Point> = [copy points[proposal_number]]
  for move in moves {
    if move.action is :posted(_) {
      earlier.push(Point { ..points[move.number], is_withdrawn: false })
    }

    apply(edit earlier[move.number], move.action)
  }

  Argument(earlier)
}

fn apply(edit point: Point, action: Action) {
  match action {
    :posted(targets) => point.targets = targets
    :attacked(target) => point.targets.push(target)
    :dropped(target) => point.targets.retain(other => other != target)
    :withdrew => point.is_withdrawn = true
  }
}

// A point's new status.
pub data Effect { key number: Int, status: Status }

// The points whose statuses differ. One that `after` adds or withdraws is the cause, so it's left
// out.
pub fn effects(before: Argument, after: Argument) -> List<Effect> {
  var found = List<Effect>()
  for number, was in before.statuses {
    status = after.statuses[number]
    if status != was and status != :withdrawn { found.push(Effect { number, status }) }
  }

  found
}

// What would change if the author of point `number` did this with it.
pub fn effects_of(argument: Argument, number: Int, action: Action) -> List<Effect> {
  var points = copy argument.points
  apply(edit points[number], action)
  effects(argument, Argument(points))
}

pub fn effects_of_posting(argument: Argument, targets: [Int]) -> List<Effect> {
  effects(argument, after_posting(argument, targets))
}

// The argument with a new point that attacks `targets`. Its words and its author don't matter.
pub fn after_posting(argument: Argument, targets: [Int]) -> Argument {
  spec is_valid = argument.is_sound()
    and targets.all_distinct(target => target)
    and (every target in targets { 0 <= target < argument.points.size })
  claim if is_valid { result.is_sound() }
  claim result.points.size == argument.points.size + 1
  claim result.points[..argument.points.size] == argument.points
  claim result.points[argument.points.size].targets == targets

  // Nothing attacks the new point yet, so all that it attacks is defeated.
  claim if is_valid { result.has_status(argument.points.size, :standing) }
  claim if is_valid {
    every target in targets {
      argument.points[target].is_withdrawn or result.has_status(target, :defeated)
    }
  }

  var points = copy argument.points
  points.push(Point { ..points[proposal_number], number: points.size, targets })
  Argument(points)
}
