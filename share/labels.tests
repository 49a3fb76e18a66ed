import ./point { generated_points, points_with }

// One letter for each label, starting with the proposal's.
fn letters(targets: [List<Int>], withdrawn: [Int] = []) -> Text {
  label(points_with(targets, withdrawn)).map(it => Text(it.name[..1])).join("")
}

test "rebuttals of rebuttals take turns" {
  expect letters([]) == "s"
  expect letters([[0]]) == "ds"
  expect letters([[0], [1]]) == "sds"
  expect letters([[0], [1], [2]]) == "dsds"
}

test "one standing attacker is enough, whatever becomes of the rest" {
  expect letters([[0], [0], [1]]) == "ddss"
  expect letters([[0, 2], [1], [0]]) == "duus"
}

test "a circle of attacks is undecided, and so is what hangs on it, until it's broken" {
  expect letters([[0, 2], [1]]) == "uuu"
  expect letters([[3], [1], [2]]) == "suuu"
  expect letters([[0, 2], [1], [2]]) == "dsds"
}

test "a withdrawn point attacks nothing" {
  expect letters([[0], [1]], withdrawn: [2]).starts_with("ds")
}

// The model tries every way to label the points, and keeps only what all the valid ways agree on.
test "matches a search of every labeling" (choices: List<(List<u8>, u8)>) {
  points = generated_points(choices, 4)
  valid = every_labeling(points.size).filter(labels => is_valid(points, labels))
  for number, found in label(points) {
    opinions = Set.of(valid.map(labels => labels[number]))
    expect found == (if opinions.size == 1 { valid[0][number] } else { :undecided })
  }
}

fn every_labeling(size: Int) -> List<List<Label>> {
  if size == 0 { return [[]] }
  every_labeling(size - 1).flat_map(start => Label.all.map(last => start + [last]))
}

fn is_valid(points: [Point], labels: [Label]) -> Bool {
  points.all(point => {
    against = points
      .filter(other => not other.is_withdrawn and other.targets.has(point.number))
      .map(other => labels[other.number])
    match labels[point.number] {
      :standing => against.all(it => it == :defeated)
      :defeated => against.has(:standing)
      :undecided => against.has(:undecided) and not against.has(:standing)
    }
  })
}
