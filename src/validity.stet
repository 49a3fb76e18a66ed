// What's true of all the saved rows. A new server starts out this way, and `State.rules` has it
// proved that every change keeps it so. The claims about reading a debate rest on that.
import ../share/history { Action, Move }
import ../share/point { Reply }
import ./state { SavedPoint, SavedReply, State, saved_move, saved_reply }

pub spec fn is_valid(db: State) -> Bool {
  opaque
  every id: Text { is_valid_debate(db, id) }
}

pub proof fn new_state_is_valid() { claim is_valid(State {}) }

pub spec fn is_valid_debate(db: State, id: Text) -> Bool {
  opaque
  has_no_gaps(db, id) and has_sensible_attacks(db, id) and has_true_history(db, id)
}

pub spec fn point_count(db: State, id: Text) -> Int { db.points.count_in(:under(id)) }
pub spec fn move_count(db: State, id: Text) -> Int { db.moves.count_in(:under(id)) }

// Points are numbered from 1, and moves from 0.
pub spec fn has_no_gaps(db: State, id: Text) -> Bool {
  (every n: Int {
    (db.points.row((id, n)) is not none) == (1 <= n <= point_count(db, id))
  })
    and (every i: Int {
      (db.moves.row((id, i)) is not none) == (0 <= i < move_count(db, id))
    })
}

spec fn has_sensible_attacks(db: State, id: Text) -> Bool {
  every n: Int {
    if db.points.row((id, n)) is some(point) {
      point.targets.all_distinct(target => target)
        and (every target in point.targets { 0 <= target <= point_count(db, id) and target != n })
    }
  }
}

pub spec fn is_history_of(db: State, id: Text, moves: [Move]) -> Bool {
  moves.size == move_count(db, id)
    and (every i, move in moves { db.moves.row((id, i)) == saved_move(id, move) })
}

pub spec fn is_saved_reply(id: Text, reply: Reply?, saved: SavedReply?) -> Bool {
  saved == reply.map(it => saved_reply(id, it))
}

pub proof fn saving_loses_nothing(id: Text, a: Reply?, b: Reply?, saved: SavedReply?) {
  require is_saved_reply(id, a, saved), is_saved_reply(id, b, saved)
  claim a == b
}

// Playing the saved moves gives the saved points.
spec fn has_true_history(db: State, id: Text) -> Bool {
  every moves: List<Move> {
    if is_history_of(db, id, moves) { explains(moves, db, id) }
  }
}

pub spec fn explains(moves: [Move], db: State, id: Text) -> Bool {
  history.is_playable(moves)
    and history.post_count(moves) == point_count(db, id)
    and (every n: Int {
      if db.points.row((id, n)) is some(point) {
        history.leave_point_as(moves, n, point.targets, point.is_withdrawn)
          and is_saved_reply(id, history.reply_after(moves, n), point.reply)
      }
    })
}

// ## Why a move keeps it so

// Whether `action` turns point `number` into `point`, and leaves it with sensible attacks.
pub spec fn is_step(db: State, id: Text, number: Int, action: Action, point: SavedPoint) -> Bool {
  point.targets.all_distinct(target => target)
    and (every target in point.targets { 0 <= target <= point_count(db, id) and target != number })
    and if db.points.row((id, number)) is some(was) {
      (action is :replied(_) or point.reply == was.reply) and match action {
        :posted(_) => false
        :attacked(target) =>
          point.targets == was.targets + [target] and point.is_withdrawn == was.is_withdrawn
        :dropped(target) => point.targets == was.targets.filter(other => other != target)
          and point.is_withdrawn == was.is_withdrawn
        :withdrew => point.targets == was.targets and point.is_withdrawn
        :replied(reply) => point == SavedPoint { ..was, reply: saved_reply(id, reply) }
      }
    } else {
      number == point_count(db, id) + 1
        and action == :posted(point.targets)
        and not point.is_withdrawn
        and point.reply is none
    }
}

// Whether `after` has this point, and this move at the end of its history, and is otherwise the
// same.
pub spec fn adds_move(
  before: State,
  after: State,
  id: Text,
  move: Move,
  point: SavedPoint,
) -> Bool {
  position = move_count(before, id)
  position < Int.max_value()
    and after.points.differs_only_at(before.points, (id, move.number))
    and after.moves.differs_only_at(before.moves, (id, position))
    and after.points.row((id, move.number)) == point
    and after.moves.row((id, position)) == saved_move(id, move)
}

pub proof fn move_keeps_it_valid(
  before: State,
  after: State,
  id: Text,
  move: Move,
  point: SavedPoint,
) {
  require is_valid(before), is_step(before, id, move.number, move.action, point)
  require adds_move(before, after, id, move, point)
  claim is_valid(after)

  prove every other: Text { is_valid_debate(after, other) } by {
    if other == id {
      own_debate_stays_valid(before, after, id, move, point)
    } else {
      prove point_count(after, other) == point_count(before, other)
      prove move_count(after, other) == move_count(before, other)
      other_debate_stays_valid(before, after, other)
    }
  }
}

proof fn other_debate_stays_valid(before: State, after: State, id: Text) {
  require is_valid_debate(before, id)
  require every n: Int { after.points.row((id, n)) == before.points.row((id, n)) }
  require every i: Int { after.moves.row((id, i)) == before.moves.row((id, i)) }
  require point_count(after, id) == point_count(before, id),
    move_count(after, id) == move_count(before, id)
  claim is_valid_debate(after, id)
}

proof fn own_debate_stays_valid(
  before: State,
  after: State,
  id: Text,
  move: Move,
  point: SavedPoint,
) {
  require is_valid_debate(before, id), is_step(before, id, move.number, move.action, point)
  require adds_move(before, after, id, move, point)
  claim is_valid_debate(after, id)

  prove has_no_gaps(before, id)
    and has_sensible_attacks(before, id)
    and has_true_history(before, id)
  prove before.moves.row((id, move_count(before, id))) is none
  prove point_count(after, id) == point_count(before, id) + Int(move.action is :posted(_))
  prove move_count(after, id) == move_count(before, id) + 1
  prove has_no_gaps(after, id)
  prove has_sensible_attacks(after, id)
  prove every moves: List<Move> {
    if is_history_of(after, id, moves) { explains(moves, after, id) }
  } by {
    prove moves.size > 0 and moves[moves.size - 1] == move
    prove is_history_of(before, id, moves[..moves.size - 1])
    prove explains(moves[..moves.size - 1], before, id)
    prove history.is_playable(moves)
    prove history.post_count(moves) == point_count(after, id)
  }
}
