// Checks the saved debates before the server starts. `State.rules` only sees this build's changes,
// and not what another build saved. `State.invariants` would be skipped at most starts.
import error
import ../share/history { Move }
import ../share/point { max_points, max_targets, proposal_number }
import ./rules
import ./state { SavedDebate, SavedMove, SavedPoint, SavedReply, State, saved_move }
import ./validity { is_valid }

// How a debate breaks the record's rules. None of them quotes it, so they can go in the log.
table Fault       | words: Literal {
  orphaned        | "it has points or moves, but no proposal"
  strayed_words   | "some of its words belong to another debate"
  unseated_cover  | "a stand-in is the person covered, or one of them has no seat"
  gap             | "a point or a move is missing"
  impossible_move | "its history has a move that isn't allowed"
  untrue_history  | "its history doesn't end at its points"
}

pub fn check_saved_debates(db: State) {
  claim if succeeds { is_valid(db) }
  claim if succeeds {
    every id: Text {
      if db.debates.row(id) is some(saved) { rules.is_cover_between_seats(saved) }
    }
  }

  ids = debate_ids(db)
  for id in ids {
    if fault_in(db, id) is some(fault) {
      fail error.other(
        "refusing to start, since saved debate {id} breaks the record's rules: {fault.words}"
      )
    }
  }

  prove every id: Text { validity.is_valid_debate(db, id) } by {
    if not ids.has(id) { no_rows_are_valid(db, id) }
  }
}

// Every id that any row is saved under.
fn debate_ids(db: State) -> List<Text> {
  claim every id: Text {
    every n: Int {
      if db.points.row((id, n)) is not none or db.moves.row((id, n)) is not none { result.has(id) }
    }
  }

  row_keys = db.points.all().keys() + db.moves.all().keys()
  Set.of(db.debates.all().keys() + row_keys.map(key => copy key.0)).keys()
}

proof fn no_rows_are_valid(db: State, id: Text) {
  require every n: Int {
    db.points.row((id, n)) is none and db.moves.row((id, n)) is none
  }

  claim validity.is_valid_debate(db, id)
}

// A point as the moves so far have left it.
data Trace {
  posted_at: Moment,
  targets: List<Int>,
  is_withdrawn: Bool = false,
  reply: SavedReply? = none,
}

spec fn are_traces_of(moves: [Move], id: Text, traces: [Trace]) -> Bool {
  history.is_playable(moves)
    and traces.size == history.post_count(moves) + 1
    and (every n in 1..traces.size {
      history.leave_point_as(moves, n, traces[n].targets, traces[n].is_withdrawn)
        and validity.is_saved_reply(id, history.reply_after(moves, n), traces[n].reply)
    })
}

spec fn are_sensible(traces: [Trace]) -> Bool {
  traces.size > 0
    and (every n, trace in traces {
      trace.targets.all_distinct(it => it)
        and (every target in trace.targets { 0 <= target < traces.size and target != n })
    })
}

// Plays the debate's history, and compares where that ends with its points.
fn fault_in(db: State, id: Text) -> Fault? {
  claim if result is none { validity.is_valid_debate(db, id) }

  debate = db.debates.get(id) else return :orphaned
  if debate.proposal.owner != id or (debate.closing is some(it) and it.remarks.owner != id) {
    return :strayed_words
  }

  if not rules.is_cover_between_seats(debate) { return :unseated_cover }
  if not is_numbered_in_order(db, id) { return :gap }

  var traces: List<Trace> = [Trace { posted_at: debate.opened_at, targets: [] }]
  for position in 0..db.moves.count_under(id) {
    invariant are_sensible(traces)
    invariant every moves: List<Move> {
      if validity.is_history_of(db, id, moves) { are_traces_of(moves[..position], id, traces) }
    }

    move = db.moves.get((id, position)) else panic("there are no gaps")
    if move.action is :replied(:contested(reason)) and reason.owner != id { return :strayed_words }
    if not is_allowed(debate, traces, move) { return :impossible_move }
    spec before = traces
    play(edit traces, move)
    prove every moves: List<Move> {
      if validity.is_history_of(db, id, moves) { are_traces_of(moves[..position + 1], id, traces) }
    } by {
      playing_keeps_track(moves[..position + 1], id, before, traces, move)
    }
  }

  if db.points.count_under(id) != traces.size - 1 { return :untrue_history }
  for number in 1..traces.size {
    point = db.points.get((id, number)) else panic("there are no gaps")
    if point.wording.owner != id { return :strayed_words }
    if not is_as_traced(point, traces[number]) { return :untrue_history }
  }

  none
}

fn is_numbered_in_order(db: State, id: Text) -> Bool {
  claim if result { validity.has_no_gaps(db, id) }

  (point_count, move_count) = (db.points.count_under(id), db.moves.count_under(id))
  for number in 1..=point_count {
    invariant every n in 1..number { db.points.row((id, n)) is not none }

    if not db.points.has((id, number)) { return false }
  }

  for position in 0..move_count {
    invariant every i in 0..position { db.moves.row((id, i)) is not none }

    if not db.moves.has((id, position)) { return false }
  }

  // It follows that there are no other rows, but that's easier to test than to prove.
  db.points.all().under(id).keys().all(key => 1 <= key.1 <= point_count)
    and db.moves.all().under(id).keys().all(key => 0 <= key.1 < move_count)
}

fn is_as_traced(point: SavedPoint, trace: Trace) -> Bool {
  point.posted_at == trace.posted_at
    and point.targets == trace.targets
    and point.is_withdrawn == trace.is_withdrawn
    and point.reply == trace.reply
}

// This doesn't work out the labels after each move, so it can't tell what stood at a reply.
fn is_allowed(debate: SavedDebate, traces: [Trace], move: SavedMove) -> Bool {
  if move.action is :posted(targets) {
    return move.number == traces.size
      and move.number <= max_points
      and targets.size <= max_targets
      and Set.of(targets).size == targets.size
      and targets.all(target => is_live(traces, target))
  }

  if move.number == proposal_number or not is_live(traces, move.number) { return false }
  was = traces[move.number]
  match move.action {
    :attacked(target) => target != move.number
      and is_live(traces, target)
      and not was.targets.has(target)
      and was.targets.size < max_targets
    :dropped(target) => was.targets.has(target)
    :replied(reply) => debate.has_right_of_reply()
      and was.targets.has(proposal_number)
      and was.reply != reply
      and (reply is not :accepted(rebuttals) or are_attackers(traces, rebuttals, move.number))
    else => true
  }
}

// An acceptance of nothing would settle an objection whatever defeated it.
fn are_attackers(traces: [Trace], numbers: [Int], target: Int) -> Bool {
  numbers.size > 0 and numbers.all(n => is_live(traces, n) and traces[n].targets.has(target))
}

fn is_live(traces: [Trace], number: Int) -> Bool { traces.get(number)?.is_withdrawn == false }

fn play(edit traces: List<Trace>, move: SavedMove) {
  claim is_played(old traces, traces, move)

  match move.action {
    :posted(targets) => traces.push(Trace { posted_at: move.at, targets })
    :attacked(target) => traces[move.number].targets.push(target)
    :dropped(target) => traces[move.number].targets.retain(other => other != target)
    :withdrew => traces[move.number].is_withdrawn = true
    :replied(reply) => traces[move.number].reply = reply
  }
}

spec fn is_played(before: [Trace], after: [Trace], move: SavedMove) -> Bool {
  if move.action is :posted(targets) {
    return after.size == before.size + 1
      and after[..before.size] == before
      and after[before.size] == Trace { posted_at: move.at, targets }
  }

  was = before.get(move.number) else return false
  now = after.get(move.number) else return false
  after.size == before.size
    and (every n in 0..before.size { n == move.number or after[n] == before[n] })
    and now.is_withdrawn == (was.is_withdrawn or move.action is :withdrew)
    and now.reply == (if move.action is :replied(reply) { some(reply) } else { was.reply })
    and match move.action {
      :attacked(target) => now.targets == was.targets + [target]
      :dropped(target) => now.targets == was.targets.filter(other => other != target)
      else => now.targets == was.targets
    }
}

proof fn playing_keeps_track(
  moves: [Move],
  id: Text,
  before: [Trace],
  after: [Trace],
  move: SavedMove,
) {
  require moves.size > 0, saved_move(id, moves[moves.size - 1]) == move
  require are_traces_of(moves[..moves.size - 1], id, before), is_played(before, after, move)
  require if move.action is :posted(_) { move.number == before.size } else { 1 <= move.number }
  claim are_traces_of(moves, id, after)
}
