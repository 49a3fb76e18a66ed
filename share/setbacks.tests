import ./history
import ./point { generated_points, points_with }

test "fallen points come first, each with just the attackers that still need an answer" {
  // Ann's #1 and Bo's #2 attack each other. Her #3 is attacked by #2, #4 and #6, and #5 beats #6.
  argument = Argument(points_with([[2], [1, 3], [0], [3], [6], [3]]))
  expect setbacks_of(argument, "ann") == [
    Setback { number: 3, fell_to: [4], hangs_on: [2], would_return: [] },
    Setback { number: 1, fell_to: [], hangs_on: [2], would_return: [] },
  ]
}

test "an attacker that's only kept down by another attacker has to be answered too" {
  expect setbacks_of(Argument(points_with([[], [1, 3], [1]])), "ann")[0]
    == Setback { number: 1, fell_to: [2], hangs_on: [], would_return: [3] }
}

test "a defeated proposal isn't the chair's to answer, nor a withdrawn point its author's" {
  argument = Argument(points_with([[], [0, 1]], withdrawn: [1]))
  expect setbacks_of(argument, each("chair", "ann")).is_empty()
}

test "a point stands again once all that its author is shown has been rebutted" (
  choices: List<(List<u8>, u8)>,
) {
  argument = Argument(generated_points(choices, 10))
  for setback in setbacks_of(argument, "ann") {
    shown = setback.fell_to + setback.hangs_on + setback.would_return
    effects = history.effects_of_posting(argument, shown)
    expect effects.has(history.Effect { number: setback.number, status: :standing })
  }
}
