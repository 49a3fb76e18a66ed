// These tests break each rule in `State.rules` on purpose. The mutations never do, so nothing else
// would notice if a rule were weakened or removed.
import ../share/proposal { Line }
import ./committee { march, proposal_for }

fn named(id: Str) -> Person { Person { id, name: id } }

// Cy chairs this, and Ann and Bo have seats.
fn debate(id: Str) -> SavedDebate {
  SavedDebate {
    proposal: Private(id, proposal_for("Cold store")),
    opened_by: named("cy"),
    opened_at: Moment.epoch(),
    meeting: march(10),
    seats: [named("cy"), named("ann"), named("bo")],
  }
}

fn point_by(author: Str, take targets: List<Int> = [], headline: Line = "Too risky") -> SavedPoint {
  wording = Private("open", Wording { headline, detail: "" })
  SavedPoint { author: named(author), posted_at: Moment.epoch(), wording, targets }
}

fn withdrawn(point: SavedPoint) -> SavedPoint { SavedPoint { ..point, is_withdrawn: true } }

fn closed(open: SavedDebate) -> SavedDebate {
  remarks = Private<Prose>(open.proposal.owner, "")
  SavedDebate { ..open, closing: SavedClosing { by: named("cy"), at: Moment.epoch(), remarks } }
}

const a_move = Move { number: 1, action: :withdrew, at: Moment.epoch() }

// Ann has posted #1 and #2, and has withdrawn #2.
fn sample_state() -> State {
  var sample = State {}
  sample.debates.insert("open", debate("open"))
  sample.points.insert(("open", 1), point_by("ann"))
  sample.points.insert(("open", 2), withdrawn(point_by("ann")))
  sample.moves.insert(("open", 0), a_move)
  sample.debates.insert("closed", closed(debate("closed")))
  sample.points.insert(("closed", 1), point_by("ann"))
  sample
}

// Returns the first rule that's broken if `user_id` makes this edit, or "" if it's allowed.
fn broken_rule(user_id: Str, make_edit: fn(edit State)) -> Text {
  before = sample_state()
  role = if user_id == "cy" { Role.chair } else { Role.member }
  var after = copy before, tx = saved_state.fake_tx(user_id, Moment.epoch(), role.rank())
  make_edit(edit after)
  saved_state.run_rules(before, after, edit tx)
  if tx.broken_rule is some(rule) { "{rule.text()}" } else { "" }
}

test "only a chair can set someone else's name" {
  expect broken_rule(each("ann", "cy"), db => db.names.put("ann", "Ann")) == ""
  expect broken_rule("bo", db => db.names.put("ann", "Ann"))
    == "only a chair can set someone else's name"
}

test "only a chair opens or changes a debate" {
  id = each("open", "new")
  moved = SavedDebate { ..debate(id), meeting: march(11) }
  expect broken_rule("cy", db => db.debates.put(id, moved)) == ""
  expect broken_rule("ann", db => db.debates.put(id, moved))
    == "only a chair opens or changes a debate"
}

fn broken_by_saving(user_id: Str, number: Int, point: SavedPoint) -> Text {
  broken_rule(user_id, db => {
    db.points.put(("open", number), point)
    db.moves.put(("open", 1), a_move)
  })
}

test "only its author, who has a seat, posts or changes a point" {
  rule: Str = "only its author, who has a seat, posts or changes a point"
  expect broken_by_saving("bo", 3, point_by("bo")) == ""
  expect broken_by_saving("bo", 3, point_by("ann")) == rule
  expect broken_by_saving("di", 3, point_by("di")) == rule
  expect broken_by_saving("ann", 1, withdrawn(point_by("ann"))) == ""
  expect broken_by_saving(each("bo", "cy"), 1, withdrawn(point_by("ann"))) == rule
  expect broken_by_saving("bo", 1, point_by(each("ann", "bo"), targets: [0])) == rule
}

test "a point isn't reworded, deleted or brought back" {
  rule: Str = "a point isn't reworded, deleted or brought back"
  expect broken_by_saving("ann", 1, point_by("ann", headline: "Quite safe")) == rule
  expect broken_rule("ann", db => db.points.remove(("open", 1))) == rule
  expect broken_by_saving("ann", 2, point_by("ann")) == rule
}

test "a point only attacks other points of its debate" {
  expect broken_by_saving("bo", 3, point_by("bo", targets: [0, 1])) == ""
  expect broken_by_saving("ann", 1, point_by("ann", targets: [0, each(-1, 1, 3)]))
    == "a point only attacks other points of its debate"
}

test "each move is added to a history that's never rewritten" {
  rule: Str = "each move is added to a history that's never rewritten"
  expect broken_rule("bo", db => db.points.put(("open", 3), point_by("bo"))) == rule
  expect broken_rule("ann", db => db.moves.remove(("open", 0))) == rule
  expect broken_rule("ann", db => db.moves.put(("open", 0), Move { ..a_move, number: 2 })) == rule
}

test "nothing changes once a debate is closed" {
  rule: Str = "nothing changes once a debate is closed"
  expect broken_rule("cy", db => db.debates.put("open", closed(debate("open")))) == ""
  expect broken_rule("cy", db => db.debates.put("closed", debate("closed"))) == rule
  expect broken_rule("cy", db => db.debates.remove("closed")) == rule
  expect broken_rule("ann", db => db.points.put(("closed", 2), point_by("ann"))) == rule
  expect broken_rule("ann", db => db.points.put(("closed", 1), withdrawn(point_by("ann")))) == rule
  expect broken_rule("ann", db => db.moves.put(("closed", 0), a_move)) == rule
}

test "a proposal isn't reworded or deleted" {
  rule: Str = "a proposal isn't reworded or deleted"
  reworded = SavedDebate { ..debate("open"), proposal: Private("open", proposal_for("Ferry")) }
  expect broken_rule("cy", db => db.debates.put("open", reworded)) == rule
  expect broken_rule("cy", db => db.debates.remove("open")) == rule
}

test "a new point gets the next number" {
  expect broken_by_saving("bo", each(0, 4), point_by("bo")) == "a new point gets the next number"
}
