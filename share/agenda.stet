// What the written debate hasn't settled, which is what the meeting has to.
import graph
import ./argument { Argument }
import ./point { is_ascending, proposal_number }
import ./replies

// Undecided points that are joined by attacks.
pub data Deadlock {
  circle: List<Int>,   // These attack one another in a circle.
  waiting: List<Int>,  // These are undecided only because of that.
  has_objection: Bool,
}

// `objections` are those that still stand. Deadlocks that have an objection in them come first.
// The rest are the defeated objections, of which the settled ones aren't disputes.
pub data Agenda {
  objections: List<Int>,
  deadlocks: List<Deadlock>,
  contested: List<Int>,
  awaiting: List<Int>,
  settled: List<Int>,
}

// ## What belongs on it

// The proposal is left out, or it would join disputes that have nothing else in common.
spec fn is_in_dispute(argument: Argument, number: Int) -> Bool {
  number != proposal_number and argument.has_status(number, :undecided)
}

spec fn clash(argument: Argument, a: Int, b: Int) -> Bool {
  is_in_dispute(argument, a)
    and is_in_dispute(argument, b)
    and (argument.attacks(a, b) or argument.attacks(b, a))
}

// `side` splits the debate's points in two, without parting any that clash.
spec fn is_clean_split(argument: Argument, side: [Bool]) -> Bool {
  side.size == argument.points.size
    and (every a in 0..side.size {
      every b in 0..side.size {
        if clash(argument, a, b) { side[a] == side[b] }
      }
    })
}

// A chain of clashes joins any two of them, since no clean split can part them.
spec fn are_joined(argument: Argument, numbers: [Int]) -> Bool {
  every side: List<Bool> {
    if is_clean_split(argument, side) {
      every a in numbers {
        every b in numbers { side.get(a) == side.get(b) }
      }
    }
  }
}

// One whole dispute, and no more.
spec fn is_one_dispute(argument: Argument, numbers: [Int]) -> Bool {
  numbers.size > 0
    and numbers.all_distinct(it => it)
    and (every a in numbers { is_in_dispute(argument, a) })
    and (every a in numbers {
      every b: Int {
        if clash(argument, a, b) { numbers.has(b) }
      }
    })
    and are_joined(argument, numbers)
}

spec fn Deadlock.has(self, number: Int) -> Bool { @circle.has(number) or @waiting.has(number) }

spec fn Agenda.has(self, number: Int) -> Bool {
  @objections.has(number)
    or (any deadlock in @deadlocks { deadlock.has(number) })
    or @contested.has(number)
    or @awaiting.has(number)
}

spec fn is_deadlock(argument: Argument, deadlock: Deadlock) -> Bool {
  members = deadlock.circle + deadlock.waiting
  is_one_dispute(argument, members)
    and deadlock.has_objection == (any a in members { argument.attacks(a, proposal_number) })
}

// ## Working it out

// Without the right of reply, defeating an objection is enough to settle it.
pub fn Agenda.new(argument: Argument, has_right_of_reply: Bool) -> Agenda {
  claim if argument.is_sound() {
    is_ascending(result.objections)
      and (every n: Int {
        result.objections.has(n)
          == (argument.attacks(n, proposal_number) and argument.has_status(n, :standing))
      })
  }

  claim if argument.is_sound() {
    every deadlock in result.deadlocks { is_deadlock(argument, deadlock) }
  }

  claim if argument.is_sound() {
    every n: Int {
      if is_in_dispute(argument, n) { result.deadlocks.count(it => it.has(n)) == 1 }
    }
  }

  claim every i in 1..result.deadlocks.size {
    result.deadlocks[i - 1].has_objection or not result.deadlocks[i].has_objection
  }

  // The chair is never sent to the meeting with nothing to discuss, unless the proposal stands.
  claim if argument.is_sound() and not argument.has_status(proposal_number, :standing) {
    result.objections.size > 0 or (any deadlock in result.deadlocks { deadlock.has_objection })
  }

  claim if argument.is_sound() {
    is_ascending(result.contested)
      and is_ascending(result.awaiting)
      and is_ascending(result.settled)
  }

  claim if argument.is_sound() and has_right_of_reply {
    every n: Int {
      result.contested.has(n) == replies.is_contested(argument, n)
        and result.awaiting.has(n) == replies.awaits_reply(argument, n)
        and result.settled.has(n) == replies.is_settled(argument, n)
    }
  }

  claim if argument.is_sound() and not has_right_of_reply {
    result.contested.is_empty()
      and result.awaiting.is_empty()
      and (every n: Int {
        result.settled.has(n) == replies.is_defeated_objection(argument, n)
      })
  }

  // The last word doesn't win. An objection is only ever left off because it has been withdrawn, or
  // has an acceptance of points that all still stand against it.
  claim if argument.is_sound() and has_right_of_reply {
    every n: Int {
      if argument.attacks(n, proposal_number) and not result.has(n) {
        argument.points[n].reply is some(:accepted(accepted))
          and (every a in accepted { argument.attacks(a, n) and argument.has_status(a, :standing) })
      }
    }
  }

  objections = argument.attackers_that_are(:standing, proposal_number)
  deadlocks = deadlocks_in(argument).sorted_by(deadlock => not deadlock.has_objection)

  // A proposal that doesn't stand has an objection that stands, or one that's in a deadlock.
  prove if argument.is_sound()
      and not argument.has_status(proposal_number, :standing)
      and objections.is_empty() {
    any n in 0..argument.points.size {
      argument.attacks(n, proposal_number) and is_in_dispute(argument, n)
    }
  }

  prove if argument.is_sound() {
    every n: Int {
      if argument.attacks(n, proposal_number) and is_in_dispute(argument, n) {
        any deadlock in deadlocks { deadlock.has(n) and deadlock.has_objection }
      }
    }
  }

  if not has_right_of_reply {
    settled = argument.attackers_that_are(:defeated, proposal_number)
    return Agenda { objections, deadlocks, contested: [], awaiting: [], settled }
  }

  Agenda {
    objections,
    deadlocks,
    contested: replies.all_that_are(argument, :contested),
    awaiting: replies.all_that_are(argument, :awaiting),
    settled: replies.all_that_are(argument, :settled),
  }
}

// How many unresolved disputes it has.
pub fn Agenda.size(self) -> Int {
  @objections.size + @deadlocks.size + @contested.size + @awaiting.size
}

// The graph library says which points are in a circle. That has no proof, and is only tested.
fn deadlocks_in(argument: Argument) -> List<Deadlock> {
  claim if argument.is_sound() {
    every deadlock in result { is_deadlock(argument, deadlock) }
  }

  claim if argument.is_sound() {
    every n: Int {
      if is_in_dispute(argument, n) { result.count(it => it.has(n)) == 1 }
    }
  }

  attacks = graph.Graph.of(argument.points, (edges, point) => {
    if is_deadlocked(argument, point.number) {
      edges.add_all(point.targets.filter(target => is_deadlocked(argument, target)))
    }
  })

  circles = attacks.cycles()
  var deadlocks = List<Deadlock>(), is_listed = List.filled(argument.points.size, false)
  for number in 0..argument.points.size {
    invariant if argument.is_sound() {
      (every deadlock in deadlocks { is_deadlock(argument, deadlock) })
        and (every n in 0..is_listed.size { deadlocks.count(it => it.has(n)) == Int(is_listed[n]) })
        and (every n in 0..number {
          if is_in_dispute(argument, n) { is_listed[n] }
        })
    }

    if is_listed[number] or not is_deadlocked(argument, number) { continue }
    group = dispute_around(argument, number)

    // This point is in no earlier deadlock, so nor is any other of its group.
    prove if argument.is_sound() {
      every deadlock in deadlocks {
        every member in group { not deadlock.has(member) }
      }
    } by {
      prove every deadlock in deadlocks {
        every member in group { not deadlock.has(member) }
      } by {
        disputes_are_apart(argument, deadlock.circle + deadlock.waiting, group, number)
      }
    }

    spec was_listed = is_listed
    for done, member in group {
      invariant every n in 0..is_listed.size {
        is_listed[n] == (was_listed[n] or group[..done].has(n))
      }

      is_listed[member] = true
    }

    deadlocks.push(deadlock_of(argument, group, circles))
  }

  deadlocks
}

fn deadlock_of(argument: Argument, group: [Int], circles: [Int?]) -> Deadlock {
  claim every n: Int { result.has(n) == group.has(n) }
  claim if argument.is_sound() and is_one_dispute(argument, group) { is_deadlock(argument, result) }

  Deadlock {
    circle: group.filter(number => circles[number] is not none),
    waiting: group.filter(number => circles[number] is none),
    has_objection: group.any(number => argument.points[number].targets.has(proposal_number)),
  }
}

// Follows attacks both ways from point `number`, as far as they lead among undecided points.
fn dispute_around(argument: Argument, number: Int) -> List<Int> {
  spec is_valid = argument.is_sound() and is_in_dispute(argument, number)
  claim if is_valid { result.has(number) and is_one_dispute(argument, result) }

  var found: List<Int> = [number], is_found = List.filled(argument.points.size, false), done = 0
  is_found[number] = true
  while done < found.size {
    invariant if is_valid { is_search_from(argument, number, found, is_found) }
    invariant if is_valid {
      every i in 0..done {
        every b: Int {
          if clash(argument, found[i], b) { found.has(b) }
        }
      }
    }

    current = found[done]
    opponents = opponents_of(argument, current)
    for at, other in opponents {
      invariant done < found.size
        and found[done] == current
        and is_found.size == argument.points.size
      invariant if is_valid { is_search_from(argument, number, found, is_found) }

      invariant if is_valid {
        every b in opponents[..at] { found.has(b) }
      }

      if not is_found[other] {
        is_found[other] = true
        found.push(other)
      }
    }

    done += 1
  }

  prove if is_valid { is_one_dispute(argument, found) }
  found.sorted()
}

// `found` is a part of the dispute around `start`, and `is_found` flags the same points.
spec fn is_search_from(argument: Argument, start: Int, found: [Int], is_found: [Bool]) -> Bool {
  found.has(start)
    and found.all_distinct(it => it)
    and (every a in found { is_in_dispute(argument, a) })
    and (every n in 0..is_found.size { is_found[n] == found.has(n) })
    and are_joined(argument, found)
}

fn opponents_of(argument: Argument, number: Int) -> List<Int> {
  claim if argument.is_sound() and is_in_dispute(argument, number) {
    every other: Int { result.has(other) == clash(argument, number, other) }
  }

  (argument.points[number].targets + argument.attackers[number]).filter(
    it => is_deadlocked(argument, it)
  )
}

fn is_deadlocked(argument: Argument, number: Int) -> Bool {
  number != proposal_number and argument.statuses[number] == :undecided
}

// If two disputes shared a point they would be the same, since one is a clean split of the other.
proof fn disputes_are_apart(argument: Argument, first: [Int], second: [Int], number: Int) {
  require argument.is_sound()
  require is_one_dispute(argument, first), is_one_dispute(argument, second)
  require second.has(number), not first.has(number)
  claim every a in second { not first.has(a) }

  side = argument.points.map(point => first.has(point.number))
  prove is_clean_split(argument, side)
}
