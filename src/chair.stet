// What a chair does to a debate. Taking `Staff` refuses everyone else.
import calls
import time
import server/backend { Staff, Tx }
import server/private_rows { Private }
import ../share/person { Person }
import ../share/proposal { Proposal }
import ./state { SavedDebate, State }

// Seats the chair and the people in `seats`, and returns the debate's id.
export mutation open(
  chair: Staff,
  edit db: State,
  edit tx: Tx,
  proposal: Proposal,
  meeting: time.Date,
  seats: List<Text>,
) -> Text {
  check_still_to_come(meeting, tx.now)
  opened_by = person(db, chair.id)
  var people: List<Person> = [copy opened_by]
  for user_id in Set.of(seats) {
    if user_id != chair.id { people.push(person(db, user_id)) }
  }

  id = tx.new_id()
  db.debates.insert(id, SavedDebate {
    proposal: Private(id, proposal),
    opened_by,
    opened_at: tx.now,
    meeting,
    seats: people,
  })

  id
}

// The server doesn't know the committee's time zone, and the last one is 12 hours behind UTC.
fn check_still_to_come(meeting: time.Date, now: Moment) {
  if meeting < time.date(now - 12h) {
    fail calls.invalid("That day has already passed.", field: "meeting")
  }
}

fn person(db: State, user_id: Str) -> Person {
  name = db.names.get(user_id) else fail calls.invalid("That person no longer has an account.")
  Person { id: user_id, name }
}
