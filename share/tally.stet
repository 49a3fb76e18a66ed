// How a proposal is faring against the objections to it.
import ./argument { Argument, Status }
import ./point { proposal_number }

// The three counts are of objections, which are the points that attack the proposal itself.
pub data Tally { proposal: Status, standing: Int, undecided: Int, defeated: Int }

pub fn Tally.new(argument: Argument) -> Tally {
  claim if argument.is_sound() {
    argument.has_status(proposal_number, result.proposal)
      and result.standing == objection_count(argument, :standing)
      and result.undecided == objection_count(argument, :undecided)
      and result.defeated == objection_count(argument, :defeated)
  }

  // The verdict never disagrees with the counts that are shown beside it.
  claim if argument.is_sound() {
    (result.proposal == :defeated) == (result.standing > 0)
      and (result.proposal == :standing) == (result.standing + result.undecided == 0)
  }

  Tally {
    proposal: argument.statuses[proposal_number],
    standing: argument.attackers_that_are(:standing, proposal_number).size,
    undecided: argument.attackers_that_are(:undecided, proposal_number).size,
    defeated: argument.attackers_that_are(:defeated, proposal_number).size,
  }
}

spec fn objection_count(argument: Argument, status: Status) -> Int {
  require argument.is_sound()

  argument.attackers[proposal_number].count(number => argument.has_status(number, status))
}

pub fn Tally.headline(self) -> Text {
  if @standing > 0 { return "{objections(@standing)} still standing" }
  if @undecided > 0 { return "{objections(@undecided)} undecided" }
  if @defeated > 0 { "Every objection is defeated" } else { "No objections" }
}

fn objections(count: Int) -> Text { count.with_noun("objection", "objections") }
