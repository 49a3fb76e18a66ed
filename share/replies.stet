// How each defeated objection has been left by its author.
import ./argument { Argument }
import ./point { is_ascending, proposal_number }

pub type ReplyState = settled | contested | awaiting

// ## The rule

pub spec fn is_defeated_objection(argument: Argument, number: Int) -> Bool {
  argument.attacks(number, proposal_number) and argument.has_status(number, :defeated)
}

// Its latest reply is an acceptance, and every rebuttal accepted still stands and attacks it.
pub spec fn is_settled(argument: Argument, number: Int) -> Bool {
  is_defeated_objection(argument, number)
    and argument.points[number].reply is some(:accepted(accepted))
    and (every a in accepted {
      argument.attacks(a, number) and argument.has_status(a, :standing)
    })
}

pub spec fn is_contested(argument: Argument, number: Int) -> Bool {
  is_defeated_objection(argument, number) and argument.points[number].reply is some(:contested(_))
}

pub spec fn awaits_reply(argument: Argument, number: Int) -> Bool {
  is_defeated_objection(argument, number)
    and not is_settled(argument, number)
    and not is_contested(argument, number)
}

spec fn is_in_state(argument: Argument, number: Int, state: ReplyState) -> Bool {
  match state {
    :settled => is_settled(argument, number)
    :contested => is_contested(argument, number)
    :awaiting => awaits_reply(argument, number)
  }
}

// ## Working it out

// Returns none unless the point is a defeated objection.
pub fn state_of(argument: Argument, number: Int) -> ReplyState? {
  claim if argument.is_sound() {
    (result == :settled) == is_settled(argument, number)
      and (result == :contested) == is_contested(argument, number)
      and (result == :awaiting) == awaits_reply(argument, number)
  }

  point = argument.points[number]
  if argument.statuses[number] != :defeated or not point.targets.has(proposal_number) {
    return none
  }

  rebuttals = rebuttals_of(argument, number)
  match point.reply {
    some(:accepted(accepted)) if accepted.all(it => rebuttals.has(it)) => :settled
    some(:contested(_)) => :contested
    else => :awaiting
  }
}

pub fn all_that_are(argument: Argument, state: ReplyState) -> List<Int> {
  claim if argument.is_sound() {
    is_ascending(result) and (every n: Int { result.has(n) == is_in_state(argument, n, state) })
  }

  argument.attackers[proposal_number].filter(number => state_of(argument, number) == state)
}

pub fn rebuttals_of(argument: Argument, number: Int) -> List<Int> {
  argument.attackers_that_are(:standing, number)
}
