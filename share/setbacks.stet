// What a member still needs to answer.
import ./argument { Argument }
import ./history
import ./point { is_ascending, proposal_number }
import ./replies

// A point that doesn't stand, and the attackers that have to be rebutted before it does.
pub data Setback {
  key number: Int,
  fell_to: List<Int>,       // These stand.
  hangs_on: List<Int>,      // These are undecided.
  would_return: List<Int>,  // These are defeated, but rebutting the others would revive them.
}

// ## What they have to be shown

// The chair is named on the proposal, but that isn't theirs.
spec fn is_by(argument: Argument, number: Int, author_id: Str) -> Bool {
  proposal_number < number < argument.points.size and argument.points[number].author.id == author_id
}

spec fn needs_answer(argument: Argument, number: Int, author_id: Str) -> Bool {
  is_by(argument, number, author_id)
    and (argument.has_status(number, :defeated) or argument.has_status(number, :undecided))
    and not is_replied_for(argument, number)
}

spec fn is_replied_for(argument: Argument, number: Int) -> Bool {
  replies.is_settled(argument, number) or replies.is_contested(argument, number)
}

// Each attacker is under the heading for its status. None that stands or is undecided is left out.
spec fn names_attackers(argument: Argument, setback: Setback) -> Bool {
  every a: Int {
    is_attacker = argument.attacks(a, setback.number)
    setback.fell_to.has(a) == (is_attacker and argument.has_status(a, :standing))
      and setback.hangs_on.has(a) == (is_attacker and argument.has_status(a, :undecided))
      and (if setback.would_return.has(a) { is_attacker and argument.has_status(a, :defeated) })
  }
}

// Nobody is left with nothing to rebut, or told that their point fell when it didn't.
spec fn gives_a_reason(argument: Argument, setback: Setback) -> Bool {
  setback.fell_to.size + setback.hangs_on.size > 0
    and (setback.fell_to.size > 0) == argument.has_status(setback.number, :defeated)
}

spec fn is_enough(argument: Argument, setback: Setback) -> Bool {
  shown = setback.fell_to + setback.hangs_on + setback.would_return
  stands_after_rebutting(argument, setback.number, shown)
}

// Defeated attackers are only named if rebutting the standing and undecided ones wouldn't do.
spec fn is_not_padded(argument: Argument, setback: Setback) -> Bool {
  every targets: List<Int> {
    if targets == setback.fell_to + setback.hangs_on
        and history.after_posting(argument, targets) returns after {
      setback.would_return.is_empty() == after.has_status(setback.number, :standing)
    }
  }
}

// Whether a new point that attacks all of `rebutted` would have point `number` stand.
spec fn stands_after_rebutting(argument: Argument, number: Int, rebutted: [Int]) -> Bool {
  every targets: List<Int> {
    if targets == rebutted and history.after_posting(argument, targets) returns after {
      after.has_status(number, :standing)
    }
  }
}

// ## Working it out

// The numbers of someone's points.
pub fn points_by(argument: Argument, author_id: Str) -> List<Int> {
  claim if argument.is_sound() {
    is_ascending(result) and (every n: Int { result.has(n) == is_by(argument, n, author_id) })
  }

  argument.points
    .filter(point => point.number != proposal_number and point.author.id == author_id)
    .map(point => point.number)
}

// How many of their points they still need to answer.
pub fn count_of(argument: Argument, author_id: Str) -> Int {
  claim if argument.is_sound() and setbacks_of(argument, author_id) returns shown {
    result == shown.size
  }

  points_by(argument, author_id)
    .filter(number => not is_settled_or_contested(argument, number))
    .count(number => argument.statuses[number] is :defeated | :undecided)
}

// Their defeated points, other than settled or contested objections, and then their undecided ones.
pub fn setbacks_of(argument: Argument, author_id: Str) -> List<Setback> {
  // It has each of their points that needs an answer, once, and no other.
  claim if argument.is_sound() {
    result.all_distinct(setback => setback.number)
      and (every n: Int {
        result.any(it => it.number == n) == needs_answer(argument, n, author_id)
      })
  }

  claim if argument.is_sound() {
    every setback in result {
      names_attackers(argument, setback)
        and gives_a_reason(argument, setback)
        and is_enough(argument, setback)
        and is_not_padded(argument, setback)
    }
  }

  own = points_by(argument, author_id)
    .filter(number => not is_settled_or_contested(argument, number))
  defeated = own.filter(number => argument.statuses[number] == :defeated)
  undecided = own.filter(number => argument.statuses[number] == :undecided)
  prove if argument.is_sound() { (defeated + undecided).all_distinct(it => it) }

  (defeated + undecided).map(number => setback_at(argument, number))
}

// Their settled and contested objections, which are defeated but need no answer.
pub fn replied_for(argument: Argument, author_id: Str) -> List<Setback> {
  claim if argument.is_sound() {
    result.all_distinct(setback => setback.number)
      and (every n: Int {
        result.any(it => it.number == n)
          == (is_by(argument, n, author_id) and is_replied_for(argument, n))
      })
  }

  claim if argument.is_sound() {
    every setback in result { names_attackers(argument, setback) }
  }

  points_by(argument, author_id)
    .filter(number => is_settled_or_contested(argument, number))
    .map(number => setback_at(argument, number))
}

fn is_settled_or_contested(argument: Argument, number: Int) -> Bool {
  replies.state_of(argument, number) is some(:settled | :contested)
}

fn setback_at(argument: Argument, number: Int) -> Setback {
  spec is_valid = argument.is_sound()
    and (argument.has_status(number, :defeated) or argument.has_status(number, :undecided))
  claim result.number == number
  claim if is_valid { names_attackers(argument, result) }
  claim if is_valid { gives_a_reason(argument, result) }
  claim if is_valid { is_enough(argument, result) }
  claim if is_valid { is_not_padded(argument, result) }

  fell_to = argument.attackers_that_are(:standing, number)
  hangs_on = argument.attackers_that_are(:undecided, number)
  prove if is_valid { are_attackers(argument, number, fell_to + hangs_on) }
  would_return = revived_by(argument, number, fell_to + hangs_on)
  Setback { number, fell_to, hangs_on, would_return }
}

// Rebutting a revived attacker may revive yet another, so this goes on until none is left.
fn revived_by(argument: Argument, number: Int, take rebutted: List<Int>) -> List<Int> {
  spec is_valid = argument.is_sound()
    and 0 <= number < argument.points.size
    and not argument.points[number].is_withdrawn
    and are_attackers(argument, number, old rebutted)
  claim if is_valid { are_attackers(argument, number, (old rebutted) + result) }
  claim if is_valid {
    stands_after_rebutting(argument, number, (old rebutted) + result)
  }

  // Nobody is asked for more if what they were first shown is enough.
  claim if is_valid and history.after_posting(argument, old rebutted) returns first {
    result.is_empty() == first.has_status(number, :standing)
  }

  claim terminates

  attackers = argument.attackers[number]
  first_count = rebutted.size
  while rebutted.size < attackers.size {
    invariant if is_valid { are_attackers(argument, number, rebutted) }
    invariant if is_valid
        and rebutted.size > first_count
        and history.after_posting(argument, old rebutted) returns first {
      not first.has_status(number, :standing)
    }

    after = history.after_posting(argument, rebutted)
    revived = attackers.filter(attacker => after.statuses[attacker] != :defeated)
    prove if is_valid and revived.is_empty() { after.has_status(number, :standing) }
    if revived.is_empty() { break }
    rebutted.extend(revived)
  }

  // If it has as many attackers as there are, it has them all.
  prove if is_valid and rebutted.size >= attackers.size {
    stands_after_rebutting(argument, number, rebutted)
  } by {
    pigeonhole(rebutted, it => it, attackers)
    rebutting_all_is_enough(argument, number, rebutted)
  }

  rebutted[first_count..]
}

spec fn are_attackers(argument: Argument, number: Int, numbers: [Int]) -> Bool {
  numbers.all_distinct(it => it) and (every a in numbers { argument.attacks(a, number) })
}

proof fn rebutting_all_is_enough(argument: Argument, number: Int, rebutted: [Int]) {
  require argument.is_sound(), 0 <= number < argument.points.size
  require not argument.points[number].is_withdrawn, are_attackers(argument, number, rebutted)
  require every a in argument.attackers[number] { rebutted.has(a) }
  claim stands_after_rebutting(argument, number, rebutted)
}
