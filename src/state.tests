// These tests break each rule in `State.rules` on purpose. The mutations never do, so nothing else
// would notice if a rule were weakened or removed.
import ./committee { march, proposal }

fn named(id: Str) -> Person { Person { id, name: id } }

// Cy chairs this, and Ann and Bo have seats.
fn debate(id: Str) -> Debate {
  Debate {
    proposal: Private(id, proposal("Cold store")),
    opened_by: named("cy"),
    opened_at: Moment.epoch(),
    meeting: march(10),
    seats: [named("cy"), named("ann"), named("bo")],
  }
}

fn sample_state() -> State {
  var sample = State {}
  sample.debates.insert("open", debate("open"))
  sample
}

// Returns the first rule that's broken if `user_id` makes this edit, or "" if it's allowed.
fn broken_rule(user_id: Str, make_edit: fn(edit State)) -> Text {
  before = sample_state()
  role = if user_id == "cy" { Role.chair } else { Role.member }
  var after = copy before, tx = saved_state.fake_tx(user_id, Moment.epoch(), role.rank())
  make_edit(edit after)
  saved_state.run_rules(before, after, edit tx)
  if tx.broken_rule is some(rule) { "{rule.text()}" } else { "" }
}

test "only a chair can set someone else's name" {
  expect broken_rule(each("ann", "cy"), db => db.names.put("ann", "Ann")) == ""
  expect broken_rule("bo", db => db.names.put("ann", "Ann"))
    == "only a chair can set someone else's name"
}

test "only a chair opens or changes a debate" {
  id = each("open", "new")
  moved = Debate { ..debate(id), meeting: march(11) }
  expect broken_rule("cy", db => db.debates.put(id, moved)) == ""
  expect broken_rule("ann", db => db.debates.put(id, moved))
    == "only a chair opens or changes a debate"
}
