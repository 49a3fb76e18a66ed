import ../../../share/point { generated_points, points_with }

test "a rebuttal is level with its target, and the next objection goes below both rebuttals" {
  cells = arrange(points_with([[0], [0], [1], [1], [4], []]))
  expect cells.map(cell => (cell.column, cell.row))
    == [(0, 0), (1, 0), (1, 2), (2, 0), (2, 1), (3, 1), (1, 3)]
}

test "two points that attack each other get two arrows that don't cross" {
  [down, up] = draw(points_with([[2], [1]])).arrows else panic("there should be two")
  expect (down.route[0].y < up.tip.y) == (down.tip.y < up.route[0].y)
  expect down.route[0] != up.tip and down.tip != up.route[0]
}

test "no two cards overlap, and each arrow joins the right two without passing behind any" (
  choices: List<(List<u8>, u8)>,
) {
  points = generated_points(choices, 14)
  numbers = points.map(point => point.number)
  expect draw_only(points, numbers) == draw(points)
  expect_tidy(draw(points), points, numbers)
}

test "a narrowed drawing is as tidy, and has just the points whose attacks lead to the chosen one" (
  choices: List<(List<u8>, u8)>,
) {
  points = generated_points(choices, 14)
  for chosen in 0..points.size {
    var leads_there = points.map(point => point.number == chosen)
    for _ in points {
      for point in points {
        if not point.is_withdrawn and point.targets.any(target => leads_there[target]) {
          leads_there[point.number] = true
        }
      }
    }

    numbers = with_attackers(Argument(points), chosen)
    expect numbers[0] == chosen
    expect numbers.sorted() == points.map(point => point.number).filter(n => leads_there[n])
    expect_tidy(draw_only(points, numbers), points, numbers)
  }
}

fn expect_tidy(drawing: Drawing, points: [Point], numbers: [Int]) {
  expect Set.of(drawing.cards).size == numbers.size
  expect drawing.arrows.size == numbers.sum(n => points[n].targets.count(it => numbers.has(it)))
  for arrow in drawing.arrows {
    expect points[arrow.attacker].targets.has(arrow.target)
    expect touches(
      arrow.route[0],
      drawing.cards[numbers.find(arrow.attacker) else panic("no card")],
    )
    expect touches(arrow.tip, drawing.cards[numbers.find(arrow.target) else panic("no card")])
    for spot in spots_along(arrow) {
      expect 0 < spot.x < drawing.width and 0 < spot.y < drawing.height
      expect not drawing.cards.any(card => is_inside(spot, card))
    }
  }
}

fn touches(spot: Spot, card: Spot) -> Bool {
  (spot.x == card.x or spot.x == card.x + card_width) and card.y <= spot.y <= card.y + card_height
}

fn is_inside(spot: Spot, card: Spot) -> Bool {
  card.x < spot.x < card.x + card_width and card.y < spot.y < card.y + card_height
}

// Samples each curve in tenths.
fn spots_along(arrow: Arrow) -> List<Spot> {
  var spots = List<Spot>()
  for i in 1..arrow.route.size {
    (from, to) = (arrow.route[i - 1], arrow.route[i])
    bend = bend_between(from, to)
    for t in 0..=10 {
      spots.push(Spot {
        x: bezier(t, from.x, bend, bend, to.x),
        y: bezier(t, from.y, from.y, to.y, to.y),
      })
    }
  }

  spots
}

fn bezier(t: Int, a: Int, b: Int, c: Int, d: Int) -> Int {
  u = 10 - t
  (u * u * u * a + 3 * u * u * t * b + 3 * u * t * t * c + t * t * t * d) / 1000
}
