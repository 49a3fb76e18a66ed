// What a member still needs to answer.
import ./argument { Argument }
import ./history
import ./point { proposal_number }

// A point that doesn't stand, and the attackers that have to be rebutted before it does.
pub data Setback {
  key number: Int,
  fell_to: List<Int>,       // These stand.
  hangs_on: List<Int>,      // These are undecided.
  would_return: List<Int>,  // These are defeated, but rebutting the others would revive them.
}

// The numbers of someone's points. The chair is named on the proposal, but that isn't theirs.
pub fn points_by(argument: Argument, author_id: Str) -> List<Int> {
  argument.points
    .filter(point => point.number != proposal_number and point.author.id == author_id)
    .map(point => point.number)
}

// How many of their points are defeated or undecided.
pub fn count_of(argument: Argument, author_id: Str) -> Int {
  points_by(argument, author_id)
    .count(number => argument.statuses[number] is :defeated | :undecided)
}

// Their defeated points, and then their undecided ones.
pub fn setbacks_of(argument: Argument, author_id: Str) -> List<Setback> {
  own = points_by(argument, author_id)
  defeated = own.filter(number => argument.statuses[number] == :defeated)
  undecided = own.filter(number => argument.statuses[number] == :undecided)
  (defeated + undecided).map(number => {
    fell_to = argument.attackers_that_are(:standing, number)
    hangs_on = argument.attackers_that_are(:undecided, number)
    would_return = revived_by(argument, number, fell_to + hangs_on)
    Setback { number, fell_to, hangs_on, would_return }
  })
}

// Rebutting a revived attacker may revive yet another, so this goes on until none is left.
fn revived_by(argument: Argument, number: Int, take rebutted: List<Int>) -> List<Int> {
  attackers = argument.attackers[number]
  first_count = rebutted.size
  while rebutted.size < attackers.size {
    after = history.after_posting(argument, rebutted)
    revived = attackers.filter(attacker => after.statuses[attacker] != :defeated)
    if revived.is_empty() { break }
    rebutted.extend(revived)
  }

  rebutted[first_count..]
}
