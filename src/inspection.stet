// Checks the saved debates before the server starts. `State.rules` only sees this build's changes,
// and not what another build saved. `State.invariants` would be skipped at most starts.
import error
import ../share/point { max_points, max_targets, proposal_number }
import ./state { SavedDebate, SavedMove, SavedReply, State }
import ./validity { is_valid }

// How a debate breaks the record's rules. None of them quotes it, so they can go in the log.
table Fault       | words: Literal {
  orphaned        | "it has points or moves, but no proposal"
  strayed_words   | "some of its words belong to another debate"
  gap             | "a point or a move is missing"
  impossible_move | "its history has a move that isn't allowed"
  untrue_history  | "its history doesn't end at its points"
}

pub fn check_saved_debates(db: State) {
  claim if succeeds { is_valid(db) }

  for id in debate_ids(db) {
    if fault_in(db, id) is some(fault) {
      fail error.other(
        "refusing to start, since saved debate {id} breaks the record's rules: {fault.words}"
      )
    }
  }
}

// Every id that any row is saved under.
fn debate_ids(db: State) -> Set<Text> {
  var ids = Set.of(db.debates.all().keys())
  for key in db.points.all().keys() { ids.add(key.0) }
  for key in db.moves.all().keys() { ids.add(key.0) }
  ids
}

// A point as the moves so far have left it.
data Trace {
  posted_at: Moment,
  targets: List<Int>,
  is_withdrawn: Bool = false,
  reply: SavedReply? = none,
}

// Plays the debate's history, and compares where that ends with its points.
fn fault_in(db: State, id: Text) -> Fault? {
  claim if result is none { validity.is_valid_debate(db, id) }

  debate = db.debates.get(id) else return :orphaned
  if debate.proposal.owner != id or (debate.closing is some(it) and it.remarks.owner != id) {
    return :strayed_words
  }

  var traces: List<Trace> = [Trace { posted_at: debate.opened_at, targets: [] }]
  for position in 0..db.moves.count_under(id) {
    move = db.moves.get((id, position)) else return :gap
    if move.action is :replied(:contested(reason)) and reason.owner != id { return :strayed_words }
    if not is_allowed(debate, traces, move) { return :impossible_move }
    play(edit traces, move)
  }

  for number in 1..traces.size {
    point = db.points.get((id, number)) else return :gap
    if point.wording.owner != id { return :strayed_words }
    saved = Trace {
      posted_at: point.posted_at,
      targets: point.targets,
      is_withdrawn: point.is_withdrawn,
      reply: point.reply,
    }

    if saved != traces[number] { return :untrue_history }
  }

  if db.points.count_under(id) != traces.size - 1 { return :untrue_history }
  none
}

// This doesn't work out the labels after each move, so it doesn't know what a reply was made to.
fn is_allowed(debate: SavedDebate, traces: [Trace], move: SavedMove) -> Bool {
  if move.action is :posted(targets) {
    return move.number == traces.size
      and move.number <= max_points
      and targets.size <= max_targets
      and Set.of(targets).size == targets.size
      and targets.all(target => is_live(traces, target))
  }

  if move.number == proposal_number or not is_live(traces, move.number) { return false }
  was = traces[move.number]
  match move.action {
    :attacked(target) => target != move.number
      and is_live(traces, target)
      and not was.targets.has(target)
      and was.targets.size < max_targets
    :dropped(target) => was.targets.has(target)
    :replied(reply) => debate.has_right_of_reply()
      and was.targets.has(proposal_number)
      and was.reply != reply
      and reply != :accepted([])
    else => true
  }
}

fn is_live(traces: [Trace], number: Int) -> Bool { traces.get(number)?.is_withdrawn == false }

fn play(edit traces: List<Trace>, move: SavedMove) {
  match move.action {
    :posted(targets) => traces.push(Trace { posted_at: move.at, targets })
    :attacked(target) => traces[move.number].targets.push(target)
    :dropped(target) => traces[move.number].targets.retain(other => other != target)
    :withdrew => traces[move.number].is_withdrawn = true
    :replied(reply) => traces[move.number].reply = reply
  }
}
