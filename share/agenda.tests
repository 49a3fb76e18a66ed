import ./point { generated_points, points_with }

test "two deadlocks over the proposal are two items, and a side dispute comes after them" {
  // #1 and #2 are a side dispute, which #8 waits on. #3 and #5 are objections, each in a circle.
  points = points_with([[2, 8], [1], [0, 4], [3], [0, 6], [7], [5], [], [0]])
  expect Agenda(Argument(points)) == Agenda {
    objections: [9],
    deadlocks: [
      Deadlock { circle: [3, 4], waiting: [], has_objection: true },
      Deadlock { circle: [5, 6, 7], waiting: [], has_objection: true },
      Deadlock { circle: [1, 2], waiting: [8], has_objection: false },
    ],
  }
}

test "a circle that's been broken, or withdrawn from, isn't a dispute" {
  expect Agenda(Argument(points_with([[2], [1], [2]]))).size() == 0
  expect Agenda(Argument(points_with([[0, 2], [1]], withdrawn: [1]))).size() == 0
}

test "nothing unresolved is left off the agenda, and nothing is on it twice" (
  choices: List<(List<u8>, u8)>,
) {
  argument = Argument(generated_points(choices, 12))
  agenda = Agenda(argument)
  listed = agenda.deadlocks.flat_map(deadlock => deadlock.circle + deadlock.waiting)
  expect listed.sorted() == argument.all_that_are(:undecided)
  expect agenda.deadlocks.all(deadlock => deadlock.circle.size >= 2)
  expect agenda.objections
    == argument.all_that_are(:standing).filter(number => argument.points[number].targets.has(0))
  if argument.statuses[0] != :standing { expect agenda.size() > 0 }
}
