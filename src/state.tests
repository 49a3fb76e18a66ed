// These tests break each rule in `State.rules` on purpose. The mutations never do, so nothing else
// would notice if a rule were weakened or removed.
import ./helpers/committee { march, proposal_for }

fn name_for(id: Str) -> UserName { UserName.of(id.upper_ascii()) else panic("that's blank") }

fn named(id: Str) -> Person { Person { id, name: name_for(id) } }

// Cy chairs this, and Ann and Bo have seats.
fn debate(id: Str) -> SavedDebate {
  SavedDebate {
    proposal: Private(id, proposal_for("Cold store")),
    opened_by: named("cy"),
    opened_at: Moment.epoch(),
    meeting: march(10),
    seats: [named("cy"), named("ann"), named("bo")],
  }
}

fn point_by(author: Str, take targets: List<Int> = [], headline: Line = "Too risky") -> SavedPoint {
  wording = Private("open", Wording { headline, detail: "" })
  SavedPoint { author: named(author), posted_at: Moment.epoch(), wording, targets }
}

fn withdrawn(point: SavedPoint) -> SavedPoint { SavedPoint { ..point, is_withdrawn: true } }

fn closed(open: SavedDebate) -> SavedDebate {
  remarks = Private<Prose>(open.proposal.owner, "")
  SavedDebate {
    ..open,
    closing: SavedClosing {
      by: named("cy"),
      at: Moment.epoch(),
      remarks,
      had_right_of_reply: true,
    },
  }
}

const a_move = SavedMove { number: 1, action: :withdrew, at: Moment.epoch() }

// Ann has posted #1 and #2, and has withdrawn #2.
fn sample_state() -> State {
  var sample = State {}
  for id in ["ann", "bo", "cy", "di"] { sample.names.insert(id, name_for(id)) }
  sample.debates.insert("open", debate("open"))
  sample.points.insert(("open", 1), point_by("ann"))
  sample.points.insert(("open", 2), withdrawn(point_by("ann")))
  sample.moves.insert(("open", 0), a_move)
  sample.debates.insert("closed", closed(debate("closed")))
  sample.points.insert(("closed", 1), point_by("ann"))
  sample
}

// Returns the first rule that's broken if `user_id` makes this edit, or "" if it's allowed.
fn broken_rule(user_id: Str, make_edit: fn(edit State)) -> Text {
  broken_rule_from(sample_state(), user_id, make_edit)
}

fn broken_rule_from(before: State, user_id: Str, make_edit: fn(edit State)) -> Text {
  role = if user_id == "cy" { Role.chair } else { Role.member }
  var after = copy before, tx = saved_state.fake_tx(user_id, Moment.epoch(), role.rank())
  make_edit(edit after)
  saved_state.run_rules(before, after, edit tx)
  if tx.broken_rule is some(rule) { "{rule.text()}" } else { "" }
}

test "only a chair can set someone else's name" {
  expect broken_rule(each("di", "cy"), db => db.names.put("di", "Di")) == ""
  expect broken_rule("bo", db => db.names.put("di", "Di"))
    == "only a chair can set someone else's name"
}

test "a new name is one line" {
  expect broken_rule("cy", db => db.names.put(each("di", "ed"), "Di\nMei"))
    == "a new name is one line"
}

test "someone with a seat in an open debate isn't renamed or deleted" {
  rule: Str = "someone with a seat in an open debate isn't renamed or deleted"
  expect broken_rule(each("ann", "cy"), db => db.names.put("ann", "Bo")) == rule
  expect broken_rule("cy", db => db.names.remove("ann")) == rule

  // She still has a seat in the debate that's closed.
  without_ann = SavedDebate { ..debate("open"), seats: [named("cy"), named("bo")] }
  broken = broken_rule("cy", db => {
    db.debates.put("open", without_ann)
    db.names.remove("ann")
  })

  expect broken == ""
}

test "only a chair opens or changes a debate" {
  id = each("open", "new")
  moved = SavedDebate { ..debate(id), meeting: march(11) }
  expect broken_rule("cy", db => db.debates.put(id, moved)) == ""
  expect broken_rule("ann", db => db.debates.put(id, moved))
    == "only a chair opens or changes a debate"
}

fn broken_by_saving(user_id: Str, number: Int, point: SavedPoint) -> Text {
  broken_rule(user_id, db => save(edit db, number, point))
}

// Posts or withdraws a point, and records that.
fn save(edit db: State, number: Int, point: SavedPoint) {
  save_with(
    edit db,
    number,
    point,
    if point.is_withdrawn { :withdrew } else { :posted(point.targets) },
  )
}

fn save_with(edit db: State, number: Int, point: SavedPoint, action: SavedAction) {
  db.points.put(("open", number), point)
  db.moves.put(("open", 1), SavedMove { number, action, at: Moment.epoch() })
}

test "only its author, who has a seat, posts or changes a point" {
  rule: Str = "only its author, who has a seat, posts or changes a point"
  expect broken_by_saving("bo", 3, point_by("bo")) == ""
  expect broken_by_saving("bo", 3, point_by("ann")) == rule
  expect broken_by_saving("di", 3, point_by("di")) == rule
  expect broken_by_saving("ann", 1, withdrawn(point_by("ann"))) == ""
  expect broken_by_saving(each("bo", "cy"), 1, withdrawn(point_by("ann"))) == rule
  expect broken_by_saving("bo", 1, point_by(each("ann", "bo"), targets: [0])) == rule
}

test "a point can't have its author's id and another person's name" {
  rule: Str = "only its author, who has a seat, posts or changes a point"
  disguised = SavedPoint { ..point_by("ann"), author: Person { id: "ann", name: "BO" } }
  expect broken_by_saving("ann", each(1, 3), disguised) == rule
}

test "a point isn't reworded, deleted or brought back" {
  rule: Str = "a point isn't reworded, deleted or brought back"
  expect broken_by_saving("ann", 1, point_by("ann", headline: "Quite safe")) == rule
  expect broken_rule("ann", db => db.points.remove(("open", 1))) == rule
  expect broken_by_saving("ann", 2, point_by("ann")) == rule
  redated = SavedPoint { ..withdrawn(point_by("ann")), posted_at: Moment.epoch() + 1s }
  expect broken_by_saving("ann", 1, redated) == rule
}

test "a new attack is on another point of the debate, which isn't withdrawn" {
  expect broken_by_saving("bo", 3, point_by("bo", targets: [0, 1])) == ""
  rule: Str = "a new attack is on another point of the debate, which isn't withdrawn"
  expect broken_by_saving("ann", 1, point_by("ann", targets: [each(-1, 1, 2, 3)])) == rule
  expect broken_by_saving("bo", 3, point_by("bo", targets: [0, each(2, 3, 4)])) == rule
}

test "a move goes at the end of a history that's never rewritten" {
  rule: Str = "a move goes at the end of a history that's never rewritten"
  expect broken_rule("ann", db => db.moves.remove(("open", 0))) == rule
  expect broken_rule("ann", db => db.moves.put(("open", 0), SavedMove { ..a_move, number: 2 }))
    == rule
  broken = broken_rule("ann", db => {
    db.points.put(("open", 1), withdrawn(point_by("ann")))
    db.moves.put(("open", each(-1, 2)), a_move)
  })

  expect broken == rule
}

const truthful = "each move records just what a point's author did"

test "there's no change to a point without a move, and no move without a change" {
  expect broken_rule("bo", db => db.points.put(("open", 3), point_by("bo"))) == truthful
  move = SavedMove {
    ..a_move,
    number: each(1, 2, 3),
    action: each(SavedAction.withdrew, :dropped(0), :posted([])),
  }

  expect broken_rule(each("ann", "di"), db => db.moves.put(("open", 1), move)) == truthful
}

test "one move can't cover a change to two points" {
  broken = broken_rule("ann", db => {
    save(edit db, 1, withdrawn(point_by("ann")))
    db.points.put(("open", 3), point_by("ann"))
  })

  expect broken == truthful
}

test "a change to a point is only accepted with the move that describes it" {
  var before = sample_state()
  before.points.put(("open", 1), point_by("ann", targets: [2]))
  changes: List<(Int, SavedPoint, SavedAction)> = [
    (3, point_by("ann", targets: [0]), :posted([0])),
    (3, point_by("ann", targets: [1]), :posted([1])),
    (1, point_by("ann", targets: [2, 0]), :attacked(0)),
    (1, point_by("ann"), :dropped(2)),
    (1, withdrawn(point_by("ann", targets: [2])), :withdrew),
  ]
  actions = changes.map(change => copy change.2) + [:attacked(2), :dropped(0), :posted([2, 0])]
  for (number, point, true_action) in changes {
    for action in actions {
      broken = broken_rule_from(before, "ann", db => save_with(edit db, number, point, action))
      expect broken == if action == true_action { "" } else { truthful }
    }

    // Nor may the change do more than its move says.
    more = if point.is_withdrawn { SavedPoint { ..point, targets: [] } } else { withdrawn(point) }
    expect broken_rule_from(before, "ann", db => save_with(edit db, number, more, true_action))
      == truthful
  }
}

fn contest(debate_id: Str = "open") -> SavedReply { :contested(Private<Line>(debate_id, "No")) }

// Ann's #1 is an objection, and she has contested its rebuttals.
fn contested_point() -> SavedPoint {
  SavedPoint { ..point_by("ann", targets: [0]), reply: contest() }
}

fn broken_by_changing_contested(user_id: Str, point: SavedPoint, action: SavedAction) -> Text {
  var before = sample_state()
  before.points.put(("open", 1), contested_point())
  broken_rule_from(before, user_id, db => save_with(edit db, 1, point, action))
}

test "only its author replies for an objection, and never after the closing" {
  reply = SavedReply.accepted([2])
  point = SavedPoint { ..contested_point(), reply }
  expect broken_by_changing_contested("ann", point, :replied(reply)) == ""
  expect broken_by_changing_contested(each("bo", "cy"), point, :replied(reply))
    == "only its author, who has a seat, posts or changes a point"
  expect broken_rule("ann", db => db.points.put(("closed", 1), point))
    == "nothing changes once a debate is closed"
}

test "a reply's move says just what the reply was, and it changes nothing that a label rests on" {
  reply = SavedReply.accepted([2])
  point = SavedPoint { ..contested_point(), reply }
  forgeries: List<(SavedPoint, SavedAction)> = [
    (copy point, :replied(:accepted([3]))),
    (contested_point(), :replied(contest())),
    (withdrawn(point), :replied(reply)),
    (SavedPoint { ..point, targets: [] }, :replied(reply)),
    (withdrawn(point), :withdrew),
    (SavedPoint { ..point, targets: [], reply: none }, :dropped(0)),
  ]
  for (forged, action) in forgeries {
    expect broken_by_changing_contested("ann", forged, action) == truthful
  }
}

test "a point isn't posted with a reply, and only an objection gets one" {
  expect broken_by_saving("ann", 3, contested_point()) == truthful
  aside = SavedPoint { ..point_by("ann"), reply: contest() }
  expect broken_rule("ann", db => save_with(edit db, 1, aside, :replied(contest()))) == truthful
}

test "a contest's reason is private to its debate" {
  point = SavedPoint { ..contested_point(), reply: contest("closed") }
  expect broken_by_changing_contested("ann", point, :replied(contest("closed")))
    == "what's written in a debate is private to that debate"
}

test "a point can't attack another twice" {
  var before = sample_state()
  before.points.put(("open", 1), point_by("ann", targets: [0]))
  twice = point_by("ann", targets: [0, 0])
  expect broken_rule_from(before, "ann", db => save_with(edit db, 1, twice, :attacked(0)))
    == truthful
}

test "a point or a move can't be given another time" {
  later = Moment.epoch() + 1s
  expect broken_by_saving("bo", 3, SavedPoint { ..point_by("bo"), posted_at: later }) == truthful
  broken = broken_rule("ann", db => {
    save(edit db, 1, withdrawn(point_by("ann")))
    db.moves.put(("open", 1), SavedMove { ..a_move, at: later })
  })

  expect broken == truthful
}

test "nothing changes once a debate is closed" {
  rule: Str = "nothing changes once a debate is closed"
  expect broken_rule("cy", db => db.debates.put("open", closed(debate("open")))) == ""
  expect broken_rule("cy", db => db.debates.put("closed", debate("closed"))) == rule
  expect broken_rule("cy", db => db.debates.remove("closed")) == rule
  expect broken_rule("ann", db => db.points.put(("closed", 2), point_by("ann"))) == rule
  expect broken_rule("ann", db => db.points.put(("closed", 1), withdrawn(point_by("ann")))) == rule
  expect broken_rule("ann", db => db.moves.put(("closed", 0), a_move)) == rule
}

test "closing a debate takes no dispute off its agenda" {
  closing = closed(debate("open")).closing else panic("it's just been closed")
  backdated = SavedDebate {
    ..debate("open"),
    closing: SavedClosing { ..closing, had_right_of_reply: false },
  }

  expect broken_rule("cy", db => db.debates.put("open", backdated))
    == "closing a debate takes no dispute off its agenda"
}

test "a proposal isn't reworded or deleted" {
  rule: Str = "a proposal isn't reworded or deleted"
  reworded = SavedDebate { ..debate("open"), proposal: Private("open", proposal_for("Ferry")) }
  expect broken_rule("cy", db => db.debates.put("open", reworded)) == rule
  expect broken_rule("cy", db => db.debates.remove("open")) == rule
}

test "a new point gets the next number" {
  expect broken_by_saving("bo", each(0, 4), point_by("bo")) == "a new point gets the next number"
}

test "a debate names just who opened and closed it, and when" {
  rule: Str = "a debate names just who opened and closed it, and when"
  (open, later) = (debate(each("open", "new")), Moment.epoch() + 1s)
  id = open.proposal.owner
  impostor = each(named("ann"), Person { id: "cy", name: "ANN" }, Person { id: "ann", name: "CY" })
  closing = closed(open).closing else panic("it's just been closed")
  for forged in [
    SavedDebate { ..open, opened_by: impostor },
    SavedDebate { ..open, opened_at: later },
    SavedDebate { ..open, closing: SavedClosing { ..closing, by: impostor } },
    SavedDebate { ..open, closing: SavedClosing { ..closing, at: later } },
  ] {
    expect broken_rule("cy", db => db.debates.put(id, forged)) == rule
  }
}

fn broken_by_seating(id: Str, take seats: List<Person>) -> Text {
  broken_rule("cy", db => db.debates.put(id, SavedDebate { ..debate(id), seats }))
}

test "a seat keeps the name that its holder had when they were seated" {
  rule: Str = "a seat keeps the name that its holder had when they were seated"
  id = each("open", "new")
  expect broken_by_seating(id, [named("ann"), named("di")]) == ""
  expect broken_by_seating(id, [Person { id: each("ann", "di", "nobody"), name: "BO" }]) == rule

  var renamed = sample_state()
  renamed.names.put("ann", "Anne")
  reseated = SavedDebate { ..debate("open"), seats: [Person { id: "ann", name: "Anne" }] }
  expect broken_rule_from(renamed, "cy", db => db.debates.put("open", reseated)) == rule
}

const seated_cover = "a stand-in isn't the person covered, and both have seats"

fn with_cover(id: Str, covered: Text, stand_in: Text) -> SavedDebate {
  var saved = debate(id)
  saved.stand_ins[covered] = stand_in
  saved
}

test "only a chair names a stand-in, who isn't the person covered, and both have seats" {
  id = each("open", "new")
  expect broken_rule("cy", db => db.debates.put(id, with_cover(id, "ann", "bo"))) == ""
  expect broken_rule("ann", db => db.debates.put(id, with_cover(id, "ann", "bo")))
    == "only a chair opens or changes a debate"
  (covered, stand_in) = each(("ann", "ann"), ("ann", "di"), ("di", "ann"))
  expect broken_rule("cy", db => db.debates.put(id, with_cover(id, covered, stand_in)))
    == seated_cover
}

test "cover can't outlast either seat" {
  var before = sample_state()
  before.debates.put("open", with_cover("open", "ann", "bo"))
  seats: List<Person> = [named("cy"), named(each("ann", "bo"))]
  unseated = SavedDebate { ..with_cover("open", "ann", "bo"), seats }
  expect broken_rule_from(before, "cy", db => db.debates.put("open", unseated)) == seated_cover
}

test "what's written in a debate is private to that debate" {
  rule: Str = "what's written in a debate is private to that debate"
  expect broken_rule("cy", db => db.debates.put("new", debate("open"))) == rule
  strayed = SavedDebate { ..debate("open"), closing: closed(debate("closed")).closing }
  expect broken_rule("cy", db => db.debates.put("open", strayed)) == rule
  wording = Private("closed", Wording { headline: "Too risky", detail: "" })
  expect broken_by_saving("bo", 3, SavedPoint { ..point_by("bo"), wording }) == rule
}

test "a debate has at most 300 points, and a point 12 attacks" {
  (count, target_count) = each((299, 12), (300, 12), (299, 13))
  var before = sample_state()
  for number in 3..=count { before.points.insert(("open", number), point_by("ann")) }
  point = point_by("bo", targets: List.filled_by(target_count, index => index + 3))
  broken = broken_rule_from(before, "bo", db => save(edit db, count + 1, point))
  expect broken
    == if (count, target_count) == (299, 12) {
      ""
    } else {
      "a debate has at most 300 points, and a point 12 attacks"
    }
}

test "a point that has 12 attacks can't add another" {
  count = each(11, 12)
  var before = sample_state()
  for number in 3..15 { before.points.insert(("open", number), point_by("bo")) }
  targets = List.filled_by(count, index => index + 3)
  before.points.put(("open", 1), point_by("ann", targets))
  point = point_by("ann", targets + [0])
  expect broken_rule_from(before, "ann", db => save_with(edit db, 1, point, :attacked(0)))
    == if count == 11 { "" } else { "a debate has at most 300 points, and a point 12 attacks" }
}
