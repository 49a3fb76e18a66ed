// Builds a debate from what each point attacks, starting with #1. Ann writes the odd numbers, and
// Bo the even ones.
pub fn points_with(targets: [List<Int>], withdrawn: [Int] = []) -> List<Point> {
  List.filled_by(targets.size + 1, number => {
    name = if number == 0 { "chair" } else if number % 2 == 1 { "ann" } else { "bo" }
    Point {
      number,
      author: Person { id: name, name },
      posted_at: Moment.epoch(),
      wording: Wording { headline: "A point", detail: "" },
      targets: if number == 0 { [] } else { copy targets[number - 1] },
      is_withdrawn: withdrawn.has(number),
    }
  })
}

// Turns generated numbers into a debate of up to `most` points that the server would accept.
pub fn generated_points(choices: [(List<u8>, u8)], most: Int) -> List<Point> {
  size = min(choices.size, most)
  var targets = List<List<Int>>(), withdrawn = List<Int>()
  for index, (picks, luck) in choices[..size] {
    number = index + 1
    var own = List<Int>()
    for pick in picks[..min(picks.size, 3)] {
      target = Int(pick) % (size + 1)
      if target != number and not own.has(target) { own.push(target) }
    }

    targets.push(own)
    if luck % 8 == 7 { withdrawn.push(number) }
  }

  points_with(targets, withdrawn)
}

// Every debate of three points: each attacks any of the others or the proposal, and one may be
// withdrawn. Generated debates seldom have circles, and most of these do.
pub fn every_small_debate() -> List<List<Point>> {
  List.filled_by(512 * 4, code => {
    targets = List.filled_by(3, index => {
      others = [0, 1, 2, 3].filter(number => number != index + 1)
      [0, 1, 2].filter(bit => ((code >> (index * 3 + bit)) & 1) == 1).map(bit => others[bit])
    })

    points_with(targets, withdrawn: [1, 2, 3].filter(number => number == code / 512))
  })
}
