// What the written debate hasn't settled, which is what the meeting has to.
import graph
import ./argument { Argument }
import ./point { proposal_number }

// Undecided points that are joined by attacks.
pub data Deadlock {
  circle: List<Int>,   // These attack one another in a circle.
  waiting: List<Int>,  // These are undecided only because of that.
  has_objection: Bool,
}

// `objections` are those that still stand. Deadlocks that have an objection in them come first.
pub data Agenda { objections: List<Int>, deadlocks: List<Deadlock> }

pub fn Agenda.new(argument: Argument) -> Agenda {
  Agenda {
    objections: argument.attackers_that_are(:standing, proposal_number),
    deadlocks: deadlocks_in(argument).sorted_by(deadlock => not deadlock.has_objection),
  }
}

pub fn Agenda.size(self) -> Int { @objections.size + @deadlocks.size }

// The proposal is left out, or it would join disputes that have nothing else in common.
fn deadlocks_in(argument: Argument) -> List<Deadlock> {
  attacks = graph.Graph.of(argument.points, (edges, point) => {
    if is_open(argument, point.number) {
      edges.add_all(point.targets.filter(target => is_open(argument, target)))
    }
  })

  circles = attacks.cycles()
  groups = attacks.connected_components().to_lists().filter(group => is_open(argument, group[0]))
  groups.map(group => Deadlock {
    circle: group.filter(number => circles[number] is not none),
    waiting: group.filter(number => circles[number] is none),
    has_objection: group.any(number => argument.points[number].targets.has(proposal_number)),
  })
}

fn is_open(argument: Argument, number: Int) -> Bool {
  number != proposal_number and argument.statuses[number] == :undecided
}
