import ./point { Point, every_small_debate, generated_points, points_with }

fn agenda_of(argument: Argument) -> Agenda { Agenda(argument, true) }

test "two deadlocks over the proposal are two items, and a side dispute comes after them" {
  // #1 and #2 are a side dispute, which #8 waits on. #3 and #5 are objections, each in a circle.
  points = points_with([[2, 8], [1], [0, 4], [3], [0, 6], [7], [5], [], [0]])
  expect agenda_of(Argument(points)) == Agenda {
    objections: [9],
    deadlocks: [
      Deadlock { circle: [3, 4], waiting: [], has_objection: true },
      Deadlock { circle: [5, 6, 7], waiting: [], has_objection: true },
      Deadlock { circle: [1, 2], waiting: [8], has_objection: false },
    ],
    contested: [],
    awaiting: [],
    settled: [],
  }
}

test "a point between two circles joins them into one dispute, and is only waiting" {
  // #1 and #2 attack each other, and so do #4 and #5. #2 attacks #3, which attacks #4.
  expect agenda_of(Argument(points_with([[2], [1, 3], [4, 0], [5], [4]]))).deadlocks
    == [Deadlock { circle: [1, 2, 4, 5], waiting: [3], has_objection: true }]
}

test "two circles that only meet at a defeated point are two disputes" {
  // #6 defeats #5, which both circles attack, and which attacks them.
  expect agenda_of(Argument(points_with([[2, 5], [1], [4, 5], [3], [1, 3], [5]]))).deadlocks
      .map(deadlock => copy deadlock.circle)
    == [[1, 2], [3, 4]]
}

test "a way back through a defeated point doesn't put a point in the circle" {
  // #1 and #2 attack each other. #2 attacks #3, which attacks #4, which attacks #1. #5 defeats #4.
  expect agenda_of(Argument(points_with([[2], [1, 3], [4], [1], [4]]))).deadlocks
    == [Deadlock { circle: [1, 2], waiting: [3], has_objection: false }]
}

test "a full debate can be one circle, or 150 of them" {
  ring = agenda_of(Argument(points_with(List.filled_by(300, index => [(index + 1) % 300 + 1]))))
  expect ring.deadlocks.map(deadlock => deadlock.circle.size) == [300]
  pairs = agenda_of(Argument(points_with(List.filled_by(300, index => [(index ^ 1) + 1]))))
  expect pairs.deadlocks.flat_map(it => it.circle) == List.filled_by(300, index => index + 1)
  expect pairs.deadlocks.all(it => it.circle.size == 2)
}

test "a circle that's been broken, or withdrawn from, isn't a dispute" {
  expect agenda_of(Argument(points_with([[2], [1], [2]]))).size() == 0
  expect agenda_of(Argument(points_with([[0, 2], [1]], withdrawn: [1]))).size() == 0
}

test "defeated objections are disputes until they're settled, unless there's no right of reply" {
  // #6 defeats five objections, and #7, which is no objection.
  var points = points_with([[0], [0], [0], [0], [0], [1, 2, 3, 4, 5, 7], []])
  for number in [4, 2] { points[number].reply = :contested("No") }
  points[3].reply = :accepted([6])
  agenda = agenda_of(Argument(points))
  expect agenda.contested == [2, 4] and agenda.awaiting == [1, 5] and agenda.settled == [3]
  expect agenda.size() == 4

  from_before = Agenda(Argument(points), false)
  expect from_before.settled == [1, 2, 3, 4, 5] and from_before.size() == 0
}

test "nothing unresolved is left off the agenda, and nothing is on it twice" (
  choices: List<(List<u8>, u8)>,
) {
  argument = Argument(generated_points(choices, 12))
  agenda = agenda_of(argument)
  listed = agenda.deadlocks.flat_map(deadlock => deadlock.circle + deadlock.waiting)
  expect listed.sorted() == argument.all_that_are(:undecided)
  expect agenda.deadlocks.all(deadlock => deadlock.circle.size >= 2)
  expect agenda.objections
    == argument.all_that_are(:standing).filter(number => argument.points[number].targets.has(0))
  if argument.statuses[0] != :standing { expect agenda.size() > 0 }
}

test "the deadlocks are those of a plain model" (choices: List<(List<u8>, u8)>) {
  expect_as_in_model(generated_points(choices, 12))
}

// Every point is attacked by one other, so there's always a circle, and often there are several.
test "the deadlocks are those of a plain model, when every point is undecided" (picks: [u8; 9]) {
  attacker_of = List.filled_by(9, index => (index + 1 + Int(picks[index]) % 8) % 9)
  targets = List.filled_by(9, attacker => {
    attacked = List.filled_by(9, index => index).filter(index => attacker_of[index] == attacker)
    attacked.map(index => index + 1) + [0].filter(_ => picks[attacker] % 3 == 1)
  })

  expect_as_in_model(points_with(targets))
}

test "the deadlocks are those of a plain model, in every debate of three points" {
  for points in every_small_debate() { expect_as_in_model(points) }
}

fn expect_as_in_model(points: List<Point>) {
  argument = Argument(points)
  open = points[1..].map(point => point.number).filter(n => argument.statuses[n] == :undecided)
  leads = chains(points.size, open, (a, b) => points[a].targets.has(b))
  joins = chains(points.size, open, (a, b) => points[a].targets.has(b) or points[b].targets.has(a))
  groups = Set.of(open.map(a => open.filter(b => joins[a][b]))).keys()
  expected = groups.map(group => Deadlock {
    circle: group.filter(n => leads[n][n]),
    waiting: group.filter(n => not leads[n][n]),
    has_objection: group.any(n => points[n].targets.has(0)),
  })

  expect agenda_of(argument).deadlocks
    == expected.filter(it => it.has_objection) + expected.filter(it => not it.has_objection)
}

// For each two points, whether one or more steps among `open` lead from the first to the second.
fn chains(size: Int, open: [Int], is_step: fn(Int, Int) -> Bool) -> List<List<Bool>> {
  var leads = List.filled(size, List.filled(size, false))
  for a in open {
    for b in open { leads[a][b] = is_step(a, b) }
  }

  for via in open {
    for a in open {
      for b in open {
        if leads[a][via] and leads[via][b] { leads[a][b] = true }
      }
    }
  }

  leads
}
