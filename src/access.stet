// Who may see and do what. Queries and mutations get their rows from these functions, and don't
// test the user themselves.
import calls
import server/backend { User }
import server/private_rows { Private, Reader }
import ./roles { Role }
import ./state { Debate, State }

// A debate that the user may see. Only `find` can make one, and nothing else can read what's been
// written in a debate.
pub check Visit { pub readonly id: Text, pub readonly debate: Debate, reader: Reader }

pub fn find(db: State, user: User, id: Str) -> Visit? {
  claim (result is not none)
    == (db.debates.row(id) is some(saved)
      and (user.role >= Role.chair.rank() or (any seat in saved.seats { seat.id == user.id })))
  claim if result is some(found) { found.reader.owner == id }

  debate = try db.debates.get(id)
  if not is_chair(user) and debate.seat_of(user.id) is none { return none }
  Visit { id, debate, reader: private_rows.read_as(id) }
}

// Every debate that the user may see, newest first.
pub fn visits(db: State, user: User) -> List<Visit> {
  db.debates.all().reversed().keys().filter_map(id => find(db, user, id))
}

pub fn Visit.read<T: Copy + Owned>(self, private: Private<T>) -> T {
  private.read(@reader) else panic("what's written in a debate belongs to that debate")
}

pub fn is_chair(user: User) -> Bool { user.role >= Role.chair.rank() }
