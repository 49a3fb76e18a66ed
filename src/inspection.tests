// Each of these saves rows that no mutation would. That the server restarts on those that a
// mutation would is tested by scenes/model.tests.
import server/private_rows { Private }
import ../share/person { Person }
import ../share/point { Wording }
import ../share/proposal { Line, Prose }
import ./helpers/committee { march, proposal_for }
import ./state { SavedAction, SavedClosing, SavedPoint }

const ann = Person { id: "ann", name: "Ann" }
const now = Moment.epoch()

fn words(debate_id: Str) -> Private<Wording> {
  Private(debate_id, Wording { headline: "No", detail: "" })
}

fn contest(debate_id: Str) -> SavedAction { :replied(:contested(Private<Line>(debate_id, "No"))) }

// Debate "d", with these moves and the points that they lead to, whether or not they're allowed.
fn saved(moves: [(Int, SavedAction)]) -> State {
  var db = State {}
  db.debates.insert("d", SavedDebate {
    proposal: Private("d", proposal_for("Cold store")),
    opened_by: ann,
    opened_at: now,
    meeting: march(10),
    seats: [],
  })

  for position, (number, action) in moves {
    db.moves.insert(("d", position), SavedMove { number, action, at: now })
    var point = db.points.get(("d", number))
      else SavedPoint { author: ann, posted_at: now, wording: words("d"), targets: [] }
    match action {
      :posted(targets) => point.targets = targets
      :attacked(target) => point.targets.push(target)
      :dropped(target) => point.targets.retain(other => other != target)
      :withdrew => point.is_withdrawn = true
      :replied(reply) => point.reply = reply
    }

    db.points.put(("d", number), point)
  }

  db
}

// It has a move of every kind. #1 is a contested objection, #2 defeats it, and #3 is withdrawn.
fn history() -> List<(Int, SavedAction)> {
  [
    (1, :posted([0])),
    (2, :posted([1])),
    (3, :posted([])),
    (1, :attacked(3)),
    (3, :attacked(2)),
    (3, :dropped(2)),
    (3, :withdrew),
    (1, :replied(:accepted([2]))),
    (1, contest("d")),
  ]
}

fn fault_after(damage: fn(edit State)) -> Fault? {
  var db = saved(history())
  damage(edit db)
  fault_in(db, "d")
}

fn fault_with(change: fn(edit SavedPoint)) -> Fault? {
  fault_after(db => { _ = db.points.update(("d", 1), point => change(edit point)) })
}

fn close(edit db: State, owner: Str, had_right_of_reply: Bool) {
  closing = SavedClosing {
    by: ann,
    at: now,
    remarks: Private<Prose>(owner, ""),
    had_right_of_reply,
  }

  _ = db.debates.update("d", debate => { debate.closing = closing })
}

test "a server starts on no debates, and on one that keeps the rules" {
  expect check_saved_debates(State {}) succeeds
  expect check_saved_debates(saved(history())) succeeds
  expect fault_after(db => close(edit db, "d", true)) is none
}

test "no row can be missing, or be there without a debate" {
  expect fault_after(db => db.points.remove(("d", each(1, 2)))) == :gap
  expect fault_after(db => db.points.remove(("d", 3))) == :untrue_history
  expect fault_after(db => db.moves.remove(("d", each(0, 4)))) == :gap
  expect fault_after(db => db.moves.remove(("d", 8))) == :untrue_history

  var db = saved([(1, :posted([0]))])
  db.debates.remove("d")
  if each(true, false) { db.points.remove(("d", 1)) } else { db.moves.remove(("d", 0)) }
  expect check_saved_debates(db) fails e and "{e}".contains("debate d breaks the record's rules")
}

fn fault_with_cover(covered: Text, stand_in: Text) -> Fault? {
  fault_after(db => {
    _ = db.debates.update("d", debate => {
      debate.seats = [ann, Person { id: "bo", name: "Bo" }]
      debate.stand_ins[covered] = stand_in
    })
  })
}

test "a stand-in has to be another person, and both need seats" {
  expect fault_with_cover("ann", "bo") is none
  expect fault_with_cover("ann", each("ann", "di")) == :unseated_cover
  expect fault_with_cover("di", "ann") == :unseated_cover
}

test "each point has to be as its history leaves it" {
  expect fault_with(point => { point.targets = [0] }) == :untrue_history
  expect fault_with(point => { point.is_withdrawn = true }) == :untrue_history
  expect fault_with(point => { point.reply = :accepted([2]) }) == :untrue_history
  expect fault_with(point => { point.posted_at = now + 1s }) == :untrue_history
  extra = SavedPoint { author: ann, posted_at: now, wording: words("d"), targets: [] }
  expect fault_after(db => db.points.put(("d", 4), extra)) == :untrue_history
  expect fault_after(db => db.points.put(("d", each(0, 9)), extra)) == :gap
}

test "a history that ends at its points is still refused if one of its moves isn't allowed" {
  moves: List<(Int, SavedAction)> = [
    (2, :posted([1])),
    (4, :posted([0, 0])),
    (4, :posted([3])),
    (4, :posted([4])),
    (4, :withdrew),
    (3, :withdrew),
    (3, :attacked(0)),
    (2, :attacked(1)),
    (2, :attacked(2)),
    (2, :attacked(3)),
    (2, :attacked(-1)),
    (2, :dropped(0)),
    (2, contest("d")),
    (1, contest("d")),
    (1, :replied(:accepted([]))),
    (1, :replied(:accepted([1]))),
    (1, :replied(:accepted([2, 4]))),
  ]
  for move in moves {
    expect fault_in(saved(history() + [move]), "d") == :impossible_move
  }

  // These would leave a gap in the points, so only the move is saved.
  for (number, action) in [(5, SavedAction.posted([])), (0, :withdrew)] {
    move = SavedMove { number, action, at: now }
    expect fault_after(db => db.moves.put(("d", 9), move)) == :impossible_move
  }

  // It was closed before there were replies, and yet has some.
  expect fault_after(db => close(edit db, "d", false)) == :impossible_move
}

test "a debate may be at its limits, but not over them" {
  var moves = List.filled_by(299, index => (index + 1, SavedAction.posted([])))
  too_many = List.filled_by(13, index => index)
  expect fault_in(saved(moves + [(300, :posted(too_many))]), "d") == :impossible_move
  moves.push((300, :posted(too_many[..12])))
  expect fault_in(saved(moves), "d") is none
  expect fault_in(saved(moves + [(301, :posted([]))]), "d") == :impossible_move
  expect fault_in(saved(moves + [(300, :attacked(12))]), "d") == :impossible_move
}

test "all of a debate's words have to be its own" {
  expect fault_with(point => { point.wording = words("other") }) == :strayed_words
  expect fault_in(saved(history() + [(1, contest("other"))]), "d") == :strayed_words
  expect fault_after(db => close(edit db, "other", true)) == :strayed_words
  proposal = Private("other", proposal_for("Ferry"))
  expect fault_after(db => {
    _ = db.debates.update("d", it => { it.proposal = proposal })
  }) == :strayed_words
}
