// A debate's points together with their labels, which is what every screen draws from.
import ./labels
import ./point { Point, are_well_formed, is_ascending, proposal_number }

pub table Status | title: Str {
  standing       | "Standing"
  defeated       | "Defeated"
  undecided      | "Undecided"
  withdrawn      | "Withdrawn"
}

// Each list has an entry for every point, under its number.
pub data Argument { points: List<Point>, statuses: List<Status>, attackers: List<List<Int>> }

pub spec fn Argument.attacks(self, attacker: Int, target: Int) -> Bool {
  labels.attacks(@points, attacker, target)
}

pub spec fn Argument.has_status(self, number: Int, status: Status) -> Bool {
  0 <= number < @statuses.size and @statuses[number] == status
}

// What the agenda and a member's setbacks rely on. Each point is listed with exactly its attackers,
// and its status follows from theirs as the brief says.
pub spec fn Argument.is_sound(self) -> Bool {
  are_well_formed(@points)
    and @statuses.size == @points.size
    and @attackers.size == @points.size
    and (every target in 0..@points.size {
      is_ascending(@attackers[target])
        and (every a: Int { @attackers[target].has(a) == @attacks(a, target) })
    })
    and (every number in 0..@points.size { @follows_rule_at(number) })
}

spec fn Argument.follows_rule_at(self, target: Int) -> Bool {
  is_beaten = any a in 0..@points.size { @attacks(a, target) and @has_status(a, :standing) }
  is_clear = every a in 0..@points.size {
    if @attacks(a, target) { @has_status(a, :defeated) }
  }

  if @points.get(target)?.is_withdrawn == true { return @has_status(target, :withdrawn) }
  if is_clear { return @has_status(target, :standing) }
  @has_status(target, if is_beaten { :defeated } else { :undecided })
}

// No status takes a side in a circle, since each comes from the one true labeling.
pub spec fn Argument.has_true_labels(self) -> Bool {
  @statuses.size == @points.size
    and (every number, point in @points {
      @statuses[number] == status_of(point, labels.label(@points)[number])
    })
}

pub fn Argument.new(take points: List<Point>) -> Argument {
  claim result.points == old points and result.has_true_labels()
  claim if are_well_formed(result.points) { result.is_sound() }

  found = labels.label(points)
  statuses = List.filled_by(points.size, number => status_of(points[number], found[number]))
  attackers = labels.attackers_of(points)
  Argument { points, statuses, attackers }
}

fn status_of(point: Point, label: labels.Label) -> Status {
  claim (result == :withdrawn) == point.is_withdrawn
  claim (result == :standing) == (label == :standing and not point.is_withdrawn)
  claim (result == :defeated) == (label == :defeated and not point.is_withdrawn)

  if point.is_withdrawn { return :withdrawn }
  match label {
    :standing => :standing
    :defeated => :defeated
    :undecided => :undecided
  }
}

// The numbers of the points that have this status, leaving out the proposal.
pub fn Argument.all_that_are(self, status: Status) -> List<Int> {
  claim if @is_sound() {
    is_ascending(result)
      and (every n: Int {
        result.has(n) == (n != proposal_number and @has_status(n, status))
      })
  }

  @points.map(point => point.number).filter(n => n != proposal_number and @statuses[n] == status)
}

pub fn Argument.attackers_that_are(self, status: Status, target: Int) -> List<Int> {
  claim if @is_sound() {
    is_ascending(result)
      and (every a: Int {
        result.has(a) == (@attacks(a, target) and @has_status(a, status))
      })
  }

  @attackers[target].filter(attacker => @statuses[attacker] == status)
}
