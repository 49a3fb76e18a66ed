// A debate with every kind of position in it, which the scenes read back from the page.
//
//   #1 objects, falls to #4, which falls to #6. So #1 stands again.
//   #2 objects, and is defeated by #5.
//   #3 objects, and it and #7 attack each other. #8 is attacked by #7, so all three are undecided.
//   #9 objected, and was withdrawn.
//   #10 objects, and nobody has answered it.
import server/scenarios { TestClient, wait }
import ../../share/point { Wording }
import ../../share/proposal { Line, Prose }
import ../committee { Committee }
import ../points

pub fn cold_store() -> Committee {
  it = Committee(surnames: ["Tanaka", "Okafor", "Lindqvist", "Romero"])
  say(
    it.ann,
    it.id,
    [0],
    "Cash flow won't cover the repayments",
    "Cover falls to 1.05x in year two.",
  )
  say(it.ann, it.id, [0], "The valuation is three years old")
  say(it.bo, it.id, [0], "One customer is 60% of sales")
  say(it.bo, it.id, [1], "The new contract adds $400k a year", "That lifts cover to 1.4x.")
  say(it.chair, it.id, [2], "It was revalued in January at $3.9m")
  say(it.ann, it.id, [4], "That contract hasn't been signed", "We've only seen a letter of intent.")
  say(it.ann, it.id, [3], "That customer is tied in until 2032")
  say(it.chair, it.id, [], "We should ask for a second guarantor")
  say(it.bo, it.id, [0], "The finance director is leaving")
  say(it.bo, it.id, [0], "Energy costs aren't hedged")
  it.bo.send(Server.points.attack(it.id, 3, 7))
  it.ann.send(Server.points.attack(it.id, 7, 8))
  it.bo.send(Server.points.withdraw(it.id, 9))
  it
}

fn say(by: TestClient, id: Str, targets: List<Int>, headline: Line, detail: Prose = "") {
  wait(10m)
  _ = by.send(Server.points.post(id, Wording { headline, detail }, targets))
}
