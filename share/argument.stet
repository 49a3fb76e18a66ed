// A debate's points together with their labels, which is what every screen draws from.
import ./labels
import ./point { Point, proposal_number }

pub table Status | title: Str {
  standing       | "Standing"
  defeated       | "Defeated"
  undecided      | "Undecided"
  withdrawn      | "Withdrawn"
}

// Each list has an entry for every point, under its number.
pub data Argument { points: List<Point>, statuses: List<Status>, attackers: List<List<Int>> }

pub fn Argument.new(take points: List<Point>) -> Argument {
  claim result.points == old points and result.statuses.size == result.points.size
  claim every number, point in result.points {
    result.statuses[number] == status_of(point, labels.label(result.points)[number])
  }

  found = labels.label(points)
  statuses = List.filled_by(points.size, number => status_of(points[number], found[number]))
  attackers = labels.attackers_of(points)
  Argument { points, statuses, attackers }
}

fn status_of(point: Point, label: labels.Label) -> Status {
  claim (result == :withdrawn) == point.is_withdrawn
  claim (result == :standing) == (label == :standing and not point.is_withdrawn)
  claim (result == :defeated) == (label == :defeated and not point.is_withdrawn)

  if point.is_withdrawn { return :withdrawn }
  match label {
    :standing => :standing
    :defeated => :defeated
    :undecided => :undecided
  }
}

// The numbers of the points that have this status, leaving out the proposal.
pub fn Argument.all_that_are(self, status: Status) -> List<Int> {
  @points.map(point => point.number).filter(n => n != proposal_number and @statuses[n] == status)
}

pub fn Argument.attackers_that_are(self, status: Status, target: Int) -> List<Int> {
  @attackers[target].filter(attacker => @statuses[attacker] == status)
}
