// Decides where the diagram's cards and arrows go.
//
// The proposal is at the top left, and each point is one column to the right of the first earlier
// point that it attacks. Cards sit on a grid, and arrows keep to the gaps in it, so none ever
// passes behind a card.
import ../../../share/argument { Argument }
import ../../../share/point { Point, proposal_number }

pub const card_width = 180
pub const card_height = 88
pub const head_length = 9

const column_gap = 54
const row_gap = 18
const margin = 20

pub data Spot { x: Int, y: Int }

// `route` runs from the attacker's card to the base of the head, whose `tip` touches the target's.
pub data Arrow { attacker: Int, target: Int, route: List<Spot>, tip: Spot }

// `cards` has each card's top left corner, in the order of the points that were drawn.
pub data Drawing { width: Int, height: Int, cards: List<Spot>, arrows: List<Arrow> }

data Cell { column: Int, row: Int }
type Side = left | right

// One end of an arrow: the card that it's on, the side, and the card at its other end.
data End { card: Int, side: Side, other: Int, is_head: Bool }

pub fn draw(points: [Point]) -> Drawing {
  cells = arrange(points)
  cards = cells.map(corner_of)
  ports = place_ends(points, cells)
  var arrows = List<Arrow>()
  for point in points {
    for target in point.targets { arrows.push(route(cells, ports, point.number, target)) }
  }

  right = cards.map(card => card.x).max() else 0
  bottom = cards.map(card => card.y).max() else 0
  Drawing {
    width: right + card_width + column_gap,
    height: bottom + card_height + margin,
    cards,
    arrows,
  }
}

// ## Narrowing it

// Point `number` and whatever attacks it, directly or through others. Each of the rest comes after
// a point that it attacks.
pub fn with_attackers(argument: Argument, number: Int) -> List<Int> {
  var found: List<Int> = [number], seen = Set.of([number]), done = 0
  while done < found.size {
    for attacker in argument.attackers[found[done]] {
      if not seen.has(attacker) {
        seen.add(attacker)
        found.push(attacker)
      }
    }

    done += 1
  }

  found
}

// Draws just these points, and the attacks among them. The first goes where the proposal would.
pub fn draw_only(points: [Point], numbers: [Int]) -> Drawing {
  var drawing = draw(List.filled_by(numbers.size, place => {
    point = points[numbers[place]]
    Point { ..point, number: place, targets: point.targets.filter_map(it => numbers.find(it)) }
  }))

  for edit arrow in drawing.arrows {
    (arrow.attacker, arrow.target) = (numbers[arrow.attacker], numbers[arrow.target])
  }

  drawing
}

// ## Cards

// A point that attacks nothing earlier goes among the objections.
fn parent_of(point: Point) -> Int {
  point.targets.first_where(target => target < point.number) else proposal_number
}

// Each point gets a band of rows that's tall enough for everything that hangs from it.
fn arrange(points: [Point]) -> List<Cell> {
  var rows_needed = List.filled(points.size, 0)
  for number in reverse 1..points.size {
    rows_needed[number] = max(rows_needed[number], 1)
    rows_needed[parent_of(points[number])] += rows_needed[number]
  }

  var cells: List<Cell> = [Cell { column: 0, row: 0 }]
  var rows_used = List.filled(points.size, 0)
  for point in points[1..] {
    parent = parent_of(point)
    cells.push(Cell {
      column: cells[parent].column + 1,
      row: cells[parent].row + rows_used[parent],
    })

    rows_used[parent] += rows_needed[point.number]
  }

  cells
}

fn corner_of(cell: Cell) -> Spot {
  Spot {
    x: margin + cell.column * (card_width + column_gap),
    y: margin + cell.row * (card_height + row_gap),
  }
}

// ## Arrows

// Within one column, an arrow loops out to the right.
fn end_of(cells: [Cell], card: Int, other: Int, is_head: Bool = false) -> End {
  side: Side = if cells[other].column < cells[card].column { :left } else { :right }
  End { card, side, other, is_head }
}

// Spreads out the arrows that meet one side of a card, in the order of where they lead.
fn place_ends(points: [Point], cells: [Cell]) -> Map<End, Spot> {
  var by_side = Map<(Int, Side), List<End>>()
  for point in points {
    for target in point.targets {
      for end in [
        end_of(cells, point.number, target),
        end_of(cells, target, point.number, is_head: true),
      ] {
        by_side.get_or_insert((end.card, end.side), []).push(end)
      }
    }
  }

  var ports = Map<End, Spot>()
  for _, ends in by_side {
    for position, end in ends.sorted_by(it => cells[it.other].row) {
      corner = corner_of(cells[end.card])
      ports[end] = Spot {
        x: if end.side is :left { corner.x } else { corner.x + card_width },
        y: corner.y + card_height * (position + 1) / (ends.size + 1),
      }
    }
  }

  ports
}

fn route(cells: [Cell], ports: Map<End, Spot>, attacker: Int, target: Int) -> Arrow {
  (tail, head) = (end_of(cells, attacker, target), end_of(cells, target, attacker, is_head: true))
  start = ports.get(tail) else panic("every end has a port")
  tip = ports.get(head) else panic("every end has a port")
  var spots: List<Spot> = [start]

  // To get past other columns, it follows the gap above or below its target's row.
  if (cells[attacker].column - cells[target].column).abs() > 1 {
    top = corner_of(cells[target]).y
    is_from_below = cells[attacker].row > cells[target].row
    y = if is_from_below { top + card_height + row_gap / 2 } else { top - row_gap / 2 }
    spots.push(Spot { x: step_out(start.x, tail.side, column_gap), y })
    spots.push(Spot { x: step_out(tip.x, head.side, column_gap), y })
  }

  spots.push(Spot { x: step_out(tip.x, head.side, head_length), y: tip.y })
  Arrow { attacker, target, route: spots, tip }
}

fn step_out(x: Int, side: Side, distance: Int) -> Int {
  if side is :left { x - distance } else { x + distance }
}

// The x of both control points of the curve between two spots of a route.
fn bend_between(from: Spot, to: Spot) -> Int {
  is_loop = (from.x - to.x).abs() <= head_length
  if is_loop { from.x + column_gap * 2 / 3 } else { (from.x + to.x) / 2 }
}

// The line, as an SVG path.
pub fn Arrow.line(self) -> Text {
  var path = "M{@route[0].x} {@route[0].y}"
  for i in 1..@route.size {
    (from, to) = (@route[i - 1], @route[i])
    bend = bend_between(from, to)
    path += "C{bend} {from.y} {bend} {to.y} {to.x} {to.y}"
  }

  path
}

// The head, as an SVG path.
pub fn Arrow.head(self) -> Text {
  base = @route[@route.size - 1]
  "M{@tip.x} {@tip.y}L{base.x} {base.y - 5}V{base.y + 5}Z"
}
