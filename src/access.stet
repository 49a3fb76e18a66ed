// Who may see and do what. Queries and mutations get their rows from these functions, and don't
// test the user themselves.
import calls
import server/backend { Staff, Tx, User }
import server/private_rows { Private, Reader }
import ../share/person { Person }
import ../share/point { proposal_number }
import ./roles { Role }
import ./state { SavedDebate, SavedPoint, State }

// A debate that the user may see. Only `find` can make one, and nothing else can read what's been
// written in a debate.
pub check Visit { pub readonly id: Text, pub readonly debate: SavedDebate, reader: Reader }
  where reader.owner == id

pub fn find(db: State, user: User, id: Str) -> Visit? {
  claim (result is not none)
    == (db.debates.row(id) is some(saved)
      and (user.role >= Role.chair.rank() or (any seat in saved.seats { seat.id == user.id })))
  claim if result is some(found) {
    found.reader.owner == id and found.id == id and db.debates.row(id) == found.debate
  }

  debate = try db.debates.get(id)
  if not is_chair(user) and debate.seat_of(user.id) is none { return none }
  Visit { id, debate, reader: private_rows.read_as(id) }
}

// A stranger gets the same answer whether or not the debate exists.
pub fn visit(db: State, user: User, id: Str) -> Visit {
  find(db, user, id) else fail calls.not_found(no_such_debate)
}

pub fn check_can_see(db: State, user: User, id: Str) { _ = visit(db, user, id) }

const no_such_debate = "That debate doesn't exist, or you don't have a seat in it."

// Every debate that the user may see, newest first.
pub fn visits(db: State, user: User) -> List<Visit> {
  db.debates.all().reversed().keys().filter_map(id => find(db, user, id))
}

pub fn Visit.read<T: Copy + Owned>(self, private: Private<T>) -> T {
  private.read(@reader) else panic("what's written in a debate belongs to that debate")
}

pub fn is_chair(user: User) -> Bool { user.role >= Role.chair.rank() }

pub fn Visit.may_post(self, user: User) -> Bool {
  @debate.closing is none and @debate.seat_of(user.id) is not none
}

pub fn Visit.may_chair(self, user: User) -> Bool { @debate.closing is none and is_chair(user) }

// Returns a debate that a chair may still change.
pub fn to_chair(db: State, _chair: Staff, id: Str) -> SavedDebate { still_open(db, id) }

fn still_open(db: State, id: Str) -> SavedDebate {
  debate = db.debates.get(id) else fail calls.not_found(no_such_debate)
  if debate.closing is not none {
    fail calls.forbidden("The chair has closed this debate, so nothing in it can change.")
  }

  debate
}

// Returns the seat of whoever is making this change.
pub fn speaker(db: State, tx: Tx, debate_id: Str) -> Person {
  debate = still_open(db, debate_id)
  debate.seat_of(tx.user_id) else fail calls.forbidden("You need a seat in this debate to do that.")
}

// Returns a point that whoever is making this change may withdraw, reply for, or change the
// attacks of.
pub fn own_point(db: State, tx: Tx, debate_id: Str, number: Int) -> SavedPoint {
  // The rules would all hold if everyone were refused, so this says just when an author isn't.
  claim succeeds
    == (db.debates.row(debate_id) is some(debate)
      and debate.closing is none
      and (any seat in debate.seats { seat.id == tx.user_id })
      and number != proposal_number
      and db.points.row((debate_id, number)) is some(saved)
      and saved.author.id == tx.user_id
      and not saved.is_withdrawn)

  _ = speaker(db, tx, debate_id)
  if number == proposal_number {
    fail calls.forbidden("The proposal isn't anyone's to change.")
  }

  point =
    db.points.get((debate_id, number)) else fail calls.not_found("There's no point #{number}.")
  if point.author.id != tx.user_id {
    fail calls.forbidden(
      "Only {point.author.shown_name()}, who posted #{number}, can change or withdraw it."
    )
  }

  if point.is_withdrawn { fail calls.invalid("You've already withdrawn #{number}.") }
  point
}
