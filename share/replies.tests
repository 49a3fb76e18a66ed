import ./point { Reply, points_with }

// The state of #1, whose latest reply is `reply`.
fn state_with(reply: Reply?, targets: [List<Int>], withdrawn: [Int] = []) -> ReplyState? {
  var points = points_with(targets, withdrawn)
  points[1].reply = reply
  state_of(Argument(points), 1)
}

test "a defeated objection awaits a reply until its author accepts or contests" {
  expect state_with(none, [[0], [1]]) == :awaiting
  expect state_with(:accepted([2]), [[0], [1]]) == :settled
  expect state_with(:contested("It isn't signed"), [[0], [1]]) == :contested
}

test "a further rebuttal disturbs neither an acceptance nor a contest" {
  expect state_with(:accepted([2]), [[0], [1], [1]]) == :settled
  expect state_with(:contested("No"), [[0], [1], [1]], withdrawn: [2]) == :contested
}

test "an acceptance lapses if any one rebuttal accepted stops standing against it" {
  accepted = Reply.accepted([2, 3])
  expect state_with(accepted, [[0], [1], [1]]) == :settled

  // #3 is withdrawn, drops its attack, is defeated, and is deadlocked.
  expect state_with(accepted, [[0], [1], [1]], withdrawn: [3]) == :awaiting
  expect state_with(accepted, [[0], [1], []]) == :awaiting
  expect state_with(accepted, [[0], [1], [1], [3]]) == :awaiting
  expect state_with(accepted, [[0], [1], [1, 4], [3]]) == :awaiting
}

test "a reply counts for nothing while its point isn't a defeated objection" {
  reply = each(Reply.accepted([2]), :contested("No"))

  // #1 stands, is undecided, is no objection, and is withdrawn.
  expect state_with(reply, [[0], [1], [2]]) is none
  expect state_with(reply, [[0, 2], [1]]) is none
  expect state_with(reply, [[], [1]]) is none
  expect state_with(reply, [[0], [1]], withdrawn: [1]) is none
}
