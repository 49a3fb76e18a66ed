import ./argument { Status }
import ./history
import ./point { Point, every_small_debate, generated_points, points_with }

test "fallen points come first, each with just the attackers that still need an answer" {
  // Ann's #1 and Bo's #2 attack each other. Her #3 is attacked by #2, #4 and #6, and #5 beats #6.
  argument = Argument(points_with([[2], [1, 3], [0], [3], [6], [3]]))
  expect setbacks_of(argument, "ann") == [
    Setback { number: 3, fell_to: [4], hangs_on: [2], would_return: [] },
    Setback { number: 1, fell_to: [], hangs_on: [2], would_return: [] },
  ]
}

test "an attacker that's only kept down by another attacker has to be answered too" {
  expect setbacks_of(Argument(points_with([[], [1, 3], [1]])), "ann")[0]
    == Setback { number: 1, fell_to: [2], hangs_on: [], would_return: [3] }
}

test "an attacker that would only come back after a second rebuttal is shown, and no other is" {
  // #2, #3, #4 and #5 all attack #1. #2 keeps down #3 and #4, #3 would keep down #4, and #6 beats #5.
  argument = Argument(points_with([[], [1, 3, 4], [1, 4], [1], [1], [5]]))
  expect setbacks_of(argument, "ann")[0]
    == Setback { number: 1, fell_to: [2], hangs_on: [], would_return: [3, 4] }
}

test "a defeated proposal isn't the chair's to answer, nor a withdrawn point its author's" {
  argument = Argument(points_with([[], [0, 1]], withdrawn: [1]))
  expect setbacks_of(argument, each("chair", "ann")).is_empty()
}

test "a settled or contested objection is listed apart, and isn't counted" {
  // #2 defeats Ann's four objections. #7's acceptance is of #4, which doesn't attack it.
  var points = points_with([[0], [1, 3, 5, 7], [0], [], [0], [], [0]])
  points[1].reply = :contested("No")
  points[5].reply = :accepted([2])
  points[7].reply = :accepted([4])
  argument = Argument(points)
  expect setbacks_of(argument, "ann").map(it => it.number) == [3, 7]
  expect count_of(argument, "ann") == 2
  expect replied_for(argument, "ann").map(it => (it.number, copy it.fell_to))
    == [(1, [2]), (5, [2])]
  expect replied_for(argument, "bo").is_empty()
}

test "a point stands again once all that its author is shown has been rebutted" (
  choices: List<(List<u8>, u8)>,
) {
  argument = Argument(generated_points(choices, 10))
  for setback in setbacks_of(argument, "ann") {
    shown = setback.fell_to + setback.hangs_on + setback.would_return
    effects = history.effects_of_posting(argument, shown)
    expect effects.has(history.Effect { number: setback.number, status: :standing })
  }
}

test "each member is shown just what a plain model says" (choices: List<(List<u8>, u8)>) {
  expect_as_in_model(generated_points(choices, 10))
}

test "each member is shown just what a plain model says, in every debate of three points" {
  for points in every_small_debate() { expect_as_in_model(points) }
}

fn expect_as_in_model(points: List<Point>) {
  argument = Argument(points)
  for author in ["ann", "bo", "chair"] {
    own = points[1..].filter(point => point.author.id == author).map(point => point.number)
    expected = [Status.defeated, :undecided]
      .flat_map(status => own.filter(number => argument.statuses[number] == status))
      .map(number => model_setback(points, number))
    expect setbacks_of(argument, author) == expected
    expect count_of(argument, author) == expected.size
  }
}

// The author rebuts every attacker that isn't defeated, looks again, and goes on until none is.
fn model_setback(points: [Point], number: Int) -> Setback {
  attackers = points
    .filter(point => not point.is_withdrawn and point.targets.has(number))
    .map(point => point.number)
  at_first = Argument(points).statuses
  var debate: List<Point> = points, rounds = List<List<Int>>()
  loop {
    statuses = Argument(debate).statuses
    targets = attackers.filter(attacker => statuses[attacker] != :defeated)
    if targets.is_empty() { break }
    rounds.push(targets)
    debate.push(Point { ..points[number], number: debate.size, targets })
  }

  Setback {
    number,
    fell_to: attackers.filter(attacker => at_first[attacker] == :standing),
    hangs_on: attackers.filter(attacker => at_first[attacker] == :undecided),
    would_return: rounds[1..].flat_map(round => round),
  }
}
