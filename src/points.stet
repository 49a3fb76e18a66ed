// What someone with a seat does in a debate.
import calls { Seen }
import server/backend { Tx, User }
import server/private_rows { Private }
import ../share/argument { Argument }
import ../share/history { Action, Move }
import ../share/point {
  Reply, Wording, is_ascending, max_points, max_targets, name_of, only_one_order_ascends,
  proposal_number,
}
import ../share/proposal { Line }
import ../share/replies
import ../share/typed { check_one_line, is_one_line }
import ./access
import ./debates
import ./state { SavedPoint, SavedReply, State, saved_move, saved_reply }
import ./validity { is_valid }

// ## When a move is accepted
// `State.rules` would hold if every move were refused, so each mutation claims just when it
// succeeds, and that it saves what was asked for. The server passes one person as `user` and in
// `tx`.

spec fn may_speak(db: State, user_id: Str, debate_id: Text) -> Bool {
  db.debates.row(debate_id) is some(debate)
    and debate.closing is none
    and (any seat in debate.seats { seat.id == user_id })
}

spec fn may_change(db: State, user_id: Str, debate_id: Text, number: Int) -> Bool {
  may_speak(db, user_id, debate_id)
    and number != 0
    and db.points.row((debate_id, number)) is some(point)
    and point.author.id == user_id
    and not point.is_withdrawn
}

spec fn can_be_attacked(db: State, debate_id: Text, target: Int) -> Bool {
  target == 0 or (db.points.row((debate_id, target)) is some(point) and not point.is_withdrawn)
}

spec fn targets_of(db: State, debate_id: Text, number: Int) -> [Int] {
  point = db.points.row((debate_id, number)) else return []
  point.targets
}

spec fn are_rebuttals(argument: Argument, number: Int, numbers: [Int]) -> Bool {
  is_ascending(numbers)
    and (every a: Int {
      numbers.has(a) == (argument.attacks(a, number) and argument.has_status(a, :standing))
    })
}

// Nothing else about any point has changed, and a repeat has changed nothing at all.
spec fn saves_reply(before: State, after: State, key: (Text, Int), reply: SavedReply) -> Bool {
  before.points.row(key) is some(was)
    and after.points.row(key) == SavedPoint { ..was, reply }
    and after.points.differs_only_at(before.points, key)
    and (if was.reply == reply { identical(after, before) })
}

// ## The moves

// Returns the new point's number.
export mutation post(
  user: User,
  edit db: State,
  edit tx: Tx,
  debate_id: Text,
  wording: Wording,
  targets: List<Int>,
) -> Int {
  spec next = validity.point_count(old db, debate_id) + 1
  claim if user.id == old tx.user_id {
    succeeds
      == (may_speak(old db, user.id, debate_id)
        and is_one_line(wording.headline)
        and next <= 300
        and targets.size <= 12
        and targets.all_distinct(target => target)
        and (every target in targets {
          target != next and can_be_attacked(old db, debate_id, target)
        }))
  }

  claim if succeeds {
    result == next
      and db.points.row((debate_id, result)) is some(saved)
      and saved.wording == Private(debate_id, wording)
      and saved.targets == targets
  }

  claim if is_valid(old db) { is_valid(db) }

  access.check_can_see(db, user, debate_id)
  author = access.speaker(db, tx, debate_id)
  number = db.points.count_under(debate_id) + 1
  if number > max_points {
    fail calls.invalid("A debate has room for {max_points} points.")
  }

  check_one_line(wording.headline, "wording.headline")
  check_target_count(targets.size)
  if Set.of(targets).size < targets.size { fail calls.invalid("Name each point only once.") }
  for target in targets { check_target(db, debate_id, number, target) }
  point = SavedPoint { author, posted_at: tx.now, wording: Private(debate_id, wording), targets }
  record(edit db, tx, debate_id, number, :posted(targets), point)
  number
}

export mutation attack(
  user: User,
  edit db: State,
  edit tx: Tx,
  debate_id: Text,
  number: Int,
  target: Int,
) {
  spec was = targets_of(old db, debate_id, number)
  claim if user.id == old tx.user_id {
    succeeds
      == (may_change(old db, user.id, debate_id, number)
        and (was.has(target)
          or (was.size < 12 and target != number and can_be_attacked(old db, debate_id, target))))
  }

  claim if succeeds {
    targets_of(db, debate_id, number) == if was.has(target) { was } else { was + [target] }
  }

  claim if is_valid(old db) { is_valid(db) }

  access.check_can_see(db, user, debate_id)
  var point = access.own_point(db, tx, debate_id, number)
  if point.targets.has(target) { return }
  check_target(db, debate_id, number, target)
  check_target_count(point.targets.size + 1)
  point.targets.push(target)
  prove if is_valid(db) { validity.is_valid_debate(db, debate_id) }
  record(edit db, tx, debate_id, number, :attacked(target), point)
}

export mutation drop_attack(
  user: User,
  edit db: State,
  edit tx: Tx,
  debate_id: Text,
  number: Int,
  target: Int,
) {
  claim if user.id == old tx.user_id { succeeds == may_change(old db, user.id, debate_id, number) }
  claim if succeeds {
    targets_of(db, debate_id, number)
      == targets_of(old db, debate_id, number).filter(other => other != target)
  }

  claim if is_valid(old db) { is_valid(db) }

  access.check_can_see(db, user, debate_id)
  var point = access.own_point(db, tx, debate_id, number)
  if not point.targets.has(target) { return }
  point.targets = point.targets.filter(other => other != target)
  record(edit db, tx, debate_id, number, :dropped(target), point)
}

// A point's wording never changes, so its number says all that its author decided on.
export mutation withdraw(user: User, edit db: State, edit tx: Tx, debate_id: Text, number: Int) {
  claim if user.id == old tx.user_id { succeeds == may_change(old db, user.id, debate_id, number) }
  claim if succeeds { db.points.row((debate_id, number))?.is_withdrawn == true }
  claim if is_valid(old db) { is_valid(db) }

  access.check_can_see(db, user, debate_id)
  var point = access.own_point(db, tx, debate_id, number)
  point.is_withdrawn = true
  prove if is_valid(db) { validity.is_valid_debate(db, debate_id) }
  record(edit db, tx, debate_id, number, :withdrew, point)
}

// `rebuttals` are the objection's standing attackers, as its author was asked to confirm them.
export mutation accept(
  user: User,
  edit db: State,
  edit tx: Tx,
  debate_id: Text,
  number: Int,
  rebuttals: Seen<List<Int>>,
) {
  spec is_author = may_change(old db, old tx.user_id, debate_id, number)
  claim if is_valid(old db) and debates.get(user, old db, debate_id) returns shown {
    succeeds
      == (is_author
        and replies.is_defeated_objection(shown.argument, number)
        and are_rebuttals(shown.argument, number, rebuttals.value))
  }

  claim if succeeds {
    is_author and saves_reply(old db, db, (debate_id, number), :accepted(rebuttals.value))
  }

  claim if is_valid(old db) { is_valid(db) }

  argument = debates.argument_of(db, access.visit(db, user, debate_id))
  point = access.own_point(db, tx, debate_id, number)
  check_takes_reply(argument, number)
  current = replies.rebuttals_of(argument, number)
  prove if argument.is_sound() and are_rebuttals(argument, number, rebuttals.value) {
    rebuttals.value == current
  } by {
    only_one_order_ascends(rebuttals.value, current)
  }

  rebuttals.check_unchanged(
    current,
    message: "The rebuttals of #{number} have changed. Nothing was saved. Have a look, and then reply.",
  )

  record_reply(edit db, tx, debate_id, number, :accepted(current), point)
}

export mutation contest(
  user: User,
  edit db: State,
  edit tx: Tx,
  debate_id: Text,
  number: Int,
  reason: Line,
) {
  spec is_author = may_change(old db, old tx.user_id, debate_id, number)
  claim if is_valid(old db) and debates.get(user, old db, debate_id) returns shown {
    succeeds
      == (is_author
        and replies.is_defeated_objection(shown.argument, number)
        and is_one_line(reason))
  }

  claim if succeeds {
    is_author
      and saves_reply(old db, db, (debate_id, number), :contested(Private(debate_id, reason)))
  }

  claim if is_valid(old db) { is_valid(db) }

  argument = debates.argument_of(db, access.visit(db, user, debate_id))
  point = access.own_point(db, tx, debate_id, number)
  check_takes_reply(argument, number)
  check_one_line(reason, "reason")
  record_reply(edit db, tx, debate_id, number, :contested(reason), point)
}

fn check_takes_reply(argument: Argument, number: Int) {
  if replies.state_of(argument, number) is none {
    fail calls.invalid("#{number} isn't a defeated objection, so it takes no reply.")
  }
}

fn record_reply(
  edit db: State,
  tx: Tx,
  debate_id: Text,
  number: Int,
  take reply: Reply,
  take point: SavedPoint,
) {
  proved require db.points.row((debate_id, number)) == point
  claim saves_reply(old db, db, (debate_id, number), saved_reply(debate_id, old reply))

  saved = saved_reply(debate_id, reply)
  if point.reply == saved { return }
  point.reply = saved
  record(edit db, tx, debate_id, number, :replied(reply), point)
}

// Saves a point as `action` has left it, and adds that move to the history.
fn record(
  edit db: State,
  tx: Tx,
  debate_id: Text,
  number: Int,
  take action: Action,
  take point: SavedPoint,
) {
  proved require if is_valid(db) { validity.is_step(db, debate_id, number, action, point) }
  claim if is_valid(old db) { is_valid(db) }

  move = Move { number, action, at: tx.now }
  spec (before, saved_point) = (db, point)
  if move.action is :posted(_) {
    db.points.insert((debate_id, number), point)
  } else {
    db.points.put((debate_id, number), point)
  }

  db.moves.insert((debate_id, db.moves.count_under(debate_id)), saved_move(debate_id, move))
  prove if is_valid(before) { is_valid(db) } by {
    validity.move_keeps_it_valid(before, db, debate_id, move, saved_point)
  }
}

fn check_target(db: State, debate_id: Str, attacker: Int, target: Int) {
  if target == attacker { fail calls.invalid("A point can't attack itself.") }
  if target == proposal_number { return }
  point = db.points.get((debate_id, target)) else fail calls.invalid("There's no point #{target}.")
  if point.is_withdrawn {
    fail calls.invalid("{name_of(target)} has been withdrawn, so there's no need to attack it.")
  }
}

fn check_target_count(count: Int) {
  if count > max_targets {
    fail calls.invalid("A point can attack up to {max_targets} others.")
  }
}
