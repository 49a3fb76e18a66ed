// Reading debates.
import time
import server/backend { User }
import server/private_rows { Private }
import ../share/cover
import ../share/setbacks
import ../share/tally { Tally }
import ../share/agenda { Agenda }
import ../share/argument { Argument }
import ../share/debate { Closing, Debate, Progress }
import ../share/history { Action, Move }
import ../share/point { Point, Reply, Wording, are_well_formed, proposal_number }
import ./access { Visit }
import ./roles { Role }
import ./state { SavedClosing, SavedMove, SavedReply, State }
import ./validity { is_valid }

// `point_count` leaves out withdrawn points. `setback_count` is of those that the reader has to
// answer, and `covered_count` of them are theirs as a stand-in.
pub data Summary {
  key id: Text,
  title: Text,
  borrower: Text,
  terms: Text,
  meeting: time.Date,
  is_closed: Bool,
  tally: Tally,
  point_count: Int,
  setback_count: Int,
  covered_count: Int,
  dispute_count: Int,
}

spec fn may_see(db: State, user: User, id: Text) -> Bool {
  db.debates.row(id) is some(saved)
    and (user.role >= Role.chair.rank() or (any seat in saved.seats { seat.id == user.id }))
}

// It has the proposal and then every saved point of this debate, each with its true label.
spec fn shows_saved_argument(db: State, id: Text, argument: Argument) -> Bool {
  argument.is_sound()
    and argument.has_true_labels()
    and argument.points.size == validity.point_count(db, id) + 1
    and (every number in 1..argument.points.size {
      is_saved_point(db, id, number, argument.points[number])
    })
}

spec fn is_saved_point(db: State, id: Text, number: Int, point: Point) -> Bool {
  point.number == number
    and db.points.row((id, number)) is some(saved)
    and point.author == saved.author
    and point.posted_at == saved.posted_at
    and Private(id, point.wording) == saved.wording
    and point.targets == saved.targets
    and point.is_withdrawn == saved.is_withdrawn
    and validity.is_saved_reply(id, point.reply, saved.reply)
}

spec fn shows_saved_details(db: State, id: Text, shown: Debate) -> Bool {
  saved = db.debates.row(id) else return false
  Private(id, shown.proposal) == saved.proposal
    and shown.meeting == saved.meeting
    and shown.seats == saved.seats
    and shown.stand_ins == saved.stand_ins
    and shown.closing.map(it => SavedClosing {
      by: it.by,
      at: it.at,
      remarks: Private(id, it.remarks),
      had_right_of_reply: shown.has_right_of_reply,
    }) == saved.closing
    and (shown.has_right_of_reply or saved.closing is not none)
}

export query list(user: User, db: State) -> List<Summary> {
  claim succeeds and every id: Text {
    result.any(summary => summary.id == id) == may_see(db, user, id)
  }

  access.visits(db, user).map(visit => summary_of(db, visit, user))
}

fn summary_of(db: State, visit: Visit, reader: User) -> Summary {
  claim result.id == visit.id
  claim if argument_of(db, visit) returns shown {
    result.setback_count
      == cover.due_from(shown, visit.debate.seats, visit.debate.stand_ins, reader.id)
  }

  (proposal, argument) = (visit.read(visit.debate.proposal), argument_of(db, visit))
  covered = cover.covered_by(visit.debate.seats, visit.debate.stand_ins, reader.id)
  covered_count = cover.count_for(argument, covered)
  Summary {
    id: visit.id,
    title: proposal.title,
    borrower: proposal.borrower,
    terms: proposal.terms,
    meeting: visit.debate.meeting,
    is_closed: visit.debate.closing is not none,
    tally: Tally(argument),
    point_count: argument.points[1..].count(point => not point.is_withdrawn),
    setback_count: setbacks.count_of(argument, reader.id) + covered_count,
    covered_count,
    dispute_count: Agenda(argument, visit.debate.has_right_of_reply()).size(),
  }
}

export query get(user: User, db: State, id: Text) -> Debate {
  claim succeeds == may_see(db, user, id)
  claim if succeeds and is_valid(db) { shows_saved_argument(db, id, result.argument) }

  // The history is the saved one, and replaying it ends at the points as they're shown.
  claim if succeeds and is_valid(db) {
    validity.is_history_of(db, id, result.moves)
      and history.lead_to(result.moves, result.argument.points)
  }

  // What the chair sends back to close the debate counts just the moves that were shown with it.
  claim if succeeds {
    result.progress == Progress { debate_id: id, move_count: result.moves.size }
  }

  claim if succeeds {
    result.reader_id == user.id and shows_saved_details(db, id, result)
  }

  visit = access.visit(db, user, id)
  (argument, moves) = (argument_of(db, visit), moves_of(db, visit))
  prove if is_valid(db) { validity.explains(moves, db, id) }

  // A point's reply and the history's are both read from the same saved one, so they're the same.
  prove every n in 1..argument.points.size {
    if is_valid(db) { argument.points[n].reply == history.reply_after(moves, n) }
  } by {
    saved = db.points.row((id, n))?.reply
    validity.saving_loses_nothing(
      id,
      argument.points[n].reply,
      history.reply_after(moves, n),
      saved,
    )
  }

  Debate {
    id,
    proposal: visit.read(visit.debate.proposal),
    meeting: visit.debate.meeting,
    seats: visit.debate.seats,
    stand_ins: visit.debate.stand_ins,
    argument,
    moves,
    progress: progress_of(db, id),
    closing: closing_of(visit),
    has_right_of_reply: visit.debate.has_right_of_reply(),
    reader_id: user.id,
    may_post: visit.may_post(user),
    may_chair: visit.may_chair(user),
  }
}

pub fn progress_of(db: State, debate_id: Str) -> Progress {
  Progress { debate_id, move_count: db.moves.count_under(debate_id) }
}

fn closing_of(visit: Visit) -> Closing? {
  saved = try visit.debate.closing
  Closing { by: saved.by, at: saved.at, remarks: visit.read(saved.remarks) }
}

fn moves_of(db: State, visit: Visit) -> List<Move> {
  claim validity.is_history_of(db, visit.id, result)

  List.filled_by(db.moves.count_under(visit.id), position => {
    read_move(visit, db.moves.get((visit.id, position)) else panic("a history has no gaps"))
  })
}

fn read_move(visit: Visit, saved: SavedMove) -> Move {
  action: Action = match saved.action {
    :posted(targets) => :posted(targets)
    :attacked(target) => :attacked(target)
    :dropped(target) => :dropped(target)
    :withdrew => :withdrew
    :replied(reply) => :replied(read_reply(visit, reply))
  }

  Move { number: saved.number, action, at: saved.at }
}

fn read_reply(visit: Visit, saved: SavedReply) -> Reply {
  match saved {
    :accepted(rebuttals) => :accepted(rebuttals)
    :contested(reason) => :contested(visit.read(reason))
  }
}

pub fn argument_of(db: State, visit: Visit) -> Argument {
  claim if is_valid(db) { shows_saved_argument(db, visit.id, result) }

  var points: List<Point> = [proposal_as_point(visit)]
  for number in 1..db.points.count_under(visit.id) + 1 {
    invariant points.size == number
      and points[0].number == 0
      and points[0].targets.is_empty()
      and not points[0].is_withdrawn
    invariant every n in 1..number { is_saved_point(db, visit.id, n, points[n]) }

    saved = db.points.get((visit.id, number)) else panic("points are numbered with no gaps")
    points.push(Point {
      number,
      author: saved.author,
      posted_at: saved.posted_at,
      wording: visit.read(saved.wording),
      targets: saved.targets,
      is_withdrawn: saved.is_withdrawn,
      reply: saved.reply.map(reply => read_reply(visit, reply)),
    })
  }

  prove if is_valid(db) { validity.is_valid_debate(db, visit.id) }
  prove if is_valid(db) { are_well_formed(points) }
  Argument(points)
}

fn proposal_as_point(visit: Visit) -> Point {
  proposal = visit.read(visit.debate.proposal)
  Point {
    number: proposal_number,
    author: visit.debate.opened_by,
    posted_at: visit.debate.opened_at,
    wording: Wording { headline: proposal.terms, detail: proposal.summary },
    targets: [],
  }
}
