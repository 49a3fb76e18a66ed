// Reading debates.
import time
import server/backend { User }
import ../share/setbacks
import ../share/tally { Tally }
import ../share/agenda { Agenda }
import ../share/argument { Argument }
import ../share/debate { Closing, Debate, Progress }
import ../share/point { Point, Wording, proposal_number }
import ./access { Visit }
import ./state { State }

// `point_count` leaves out withdrawn points, and `setback_count` is of the reader's own.
pub data Summary {
  key id: Text,
  title: Text,
  borrower: Text,
  terms: Text,
  meeting: time.Date,
  is_closed: Bool,
  tally: Tally,
  point_count: Int,
  setback_count: Int,
  dispute_count: Int,
}

export query list(user: User, db: State) -> List<Summary> {
  access.visits(db, user).map(visit => summary_of(db, visit, user))
}

fn summary_of(db: State, visit: Visit, reader: User) -> Summary {
  (proposal, argument) = (visit.read(visit.debate.proposal), argument_of(db, visit))
  Summary {
    id: visit.id,
    title: proposal.title,
    borrower: proposal.borrower,
    terms: proposal.terms,
    meeting: visit.debate.meeting,
    is_closed: visit.debate.closing is not none,
    tally: Tally(argument),
    point_count: argument.points[1..].count(point => not point.is_withdrawn),
    setback_count: setbacks.count_of(argument, reader.id),
    dispute_count: Agenda(argument).size(),
  }
}

export query get(user: User, db: State, id: Text) -> Debate {
  visit = access.visit(db, user, id)
  Debate {
    id,
    proposal: visit.read(visit.debate.proposal),
    meeting: visit.debate.meeting,
    seats: visit.debate.seats,
    argument: argument_of(db, visit),
    moves: db.moves.all().under(id).values(),
    progress: progress_of(db, id),
    closing: closing_of(visit),
    reader_id: user.id,
    may_post: visit.may_post(user),
    may_chair: visit.may_chair(user),
  }
}

pub fn progress_of(db: State, debate_id: Str) -> Progress {
  Progress { debate_id, move_count: db.moves.count_under(debate_id) }
}

fn closing_of(visit: Visit) -> Closing? {
  saved = try visit.debate.closing
  Closing { by: saved.by, at: saved.at, remarks: visit.read(saved.remarks) }
}

fn argument_of(db: State, visit: Visit) -> Argument {
  var points: List<Point> = [proposal_as_point(visit)]
  for row in db.points.all().under(visit.id) {
    saved = row.value()
    points.push(Point {
      number: row.key().1,
      author: saved.author,
      posted_at: saved.posted_at,
      wording: visit.read(saved.wording),
      targets: saved.targets,
      is_withdrawn: saved.is_withdrawn,
    })
  }

  Argument(points)
}

fn proposal_as_point(visit: Visit) -> Point {
  proposal = visit.read(visit.debate.proposal)
  Point {
    number: proposal_number,
    author: visit.debate.opened_by,
    posted_at: visit.debate.opened_at,
    wording: Wording { headline: proposal.terms, detail: proposal.summary },
    targets: [],
  }
}
