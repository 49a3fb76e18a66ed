// Debates that are under way, for a test to start from.
import server/scenarios { TestClient, wait }
import ../../share/proposal { Line, Prose }
import ../points
import ./committee { Committee, accept, contest, post }

// Ann has posted #1 against the proposal.
pub fn one_objection() -> Committee {
  it = Committee()
  _ = post(it.ann, it.id, "Cash flow is thin", [0])
  it
}

// Ann has posted #1 and #2 against the proposal, and Bo has posted #3 against both of them.
pub fn two_objections() -> Committee {
  it = one_objection()
  _ = post(it.ann, it.id, "One customer is 60% of sales", [0])
  _ = post(it.bo, it.id, "A new contract covers both", [1, 2])
  it
}

// Ann replies for both of those.
pub fn accept_one_and_contest_two(it: Committee) {
  accept(it.ann, it.id, 1, [3])
  contest(it.ann, it.id, 2, "The contract isn't signed")
}

// A debate with every kind of position in it.
//
//   #1 objects, falls to #4, which falls to #6. So #1 stands again.
//   #2 objects, and is defeated by #5.
//   #3 objects, and it and #7 attack each other. #8 is attacked by #7, so all three are undecided.
//   #9 objected, and was withdrawn.
//   #10 objects, and nobody has answered it.
pub fn cold_store() -> Committee {
  it = Committee(surnames: ["Tanaka", "Okafor", "Lindqvist", "Romero"])
  say(
    it.ann,
    it.id,
    [0],
    "Cash flow won't cover the repayments",
    "Cover falls to 1.05x in year two.",
  )
  say(it.ann, it.id, [0], "The valuation is three years old")
  say(it.bo, it.id, [0], "One customer is 60% of sales")
  say(it.bo, it.id, [1], "The new contract adds $400k a year", "That lifts cover to 1.4x.")
  say(it.chair, it.id, [2], "It was revalued in January at $3.9m")
  say(it.ann, it.id, [4], "That contract hasn't been signed", "We've only seen a letter of intent.")
  say(it.ann, it.id, [3], "That customer is tied in until 2032")
  say(it.chair, it.id, [], "We should ask for a second guarantor")
  say(it.bo, it.id, [0], "The finance director is leaving")
  say(it.bo, it.id, [0], "Energy costs aren't hedged")
  it.bo.send(Server.points.attack(it.id, 3, 7))
  it.ann.send(Server.points.attack(it.id, 7, 8))
  it.bo.send(Server.points.withdraw(it.id, 9))
  it
}

fn say(by: TestClient, id: Str, targets: List<Int>, headline: Line, detail: Prose = "") {
  wait(10m)
  _ = post(by, id, headline, targets, detail: detail)
}

// A debate with two of everything, so that a screen can't pass by showing only the first, or by
// showing every attacker.
//
//   #1 objects, and it and #2 attack each other. #3 and #4 do too, on the side.
//   #5 objects, and falls to both #6 and #7.
//   #8 attacks #1 and #5, but is defeated by #9.
//   #9 also attacks #10, which was withdrawn.
pub fn tangle() -> Committee {
  it = Committee()
  targets: List<List<Int>> = [[0], [1], [], [3], [0], [5], [5], [1, 5], [8], []]
  for index, own in targets {
    _ = post(if index + 1 is 1 | 3 | 5 | 9 { it.ann } else { it.bo }, it.id, "No", own)
  }

  for (number, target) in [(1, 2), (3, 4), (9, 10)] {
    it.ann.send(Server.points.attack(it.id, number, target))
  }

  it.bo.send(Server.points.withdraw(it.id, 10))
  expect it.letters() == "uuuuudssdsw"
  it
}
