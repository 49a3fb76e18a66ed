// What a chair does to a debate. Taking `Staff` refuses everyone else.
import calls { Edit, Seen }
import time
import unicode
import server/backend { Staff, Tx }
import server/private_rows { Private }
import ../share/debate { Progress }
import ../share/person { Person }
import ../share/proposal { Proposal, Prose }
import ./access
import ./debates
import ./state { database, SavedClosing, SavedDebate, State }

pub data Roster { me: Person, others: List<Person> }

// Everyone who can sign in or has been invited to, by name.
export query roster(chair: Staff) -> Roster {
  accounts = database.members().list().items
  others = accounts
    .filter(account => not account.disabled and account.id != chair.id)
    .map(account => person(database.state(), account.id))
    .sorted_by(other => unicode.lower(other.name))
  Roster { me: person(database.state(), chair.id), others }
}

// Seats the chair and the people in `seats`, and returns the debate's id.
export mutation open(
  _chair: Staff,
  edit db: State,
  edit tx: Tx,
  proposal: Proposal,
  meeting: time.Date,
  seats: List<Text>,
) -> Text {
  check_still_to_come(meeting, tx.now)
  opened_by = person(db, tx.user_id)
  var people: List<Person> = [copy opened_by]
  for user_id in Set.of(seats) {
    invariant every seat in people { db.names.row(seat.id) is some(name) and name == seat.name }

    if user_id != opened_by.id { people.push(person(db, user_id)) }
  }

  id = tx.new_id()
  db.debates.insert(id, SavedDebate {
    proposal: Private(id, proposal),
    opened_by,
    opened_at: tx.now,
    meeting,
    seats: people,
  })

  id
}

export mutation seat(chair: Staff, edit db: State, id: Text, user_id: Text) {
  var debate = access.to_chair(db, chair, id)
  if debate.seat_of(user_id) is not none { return }
  debate.seats.push(person(db, user_id))
  db.debates.put(id, debate)
}

// Their points stay in the debate.
export mutation unseat(chair: Staff, edit db: State, id: Text, user_id: Text) {
  var debate = access.to_chair(db, chair, id)
  debate.seats.retain(seated => seated.id != user_id)
  db.debates.put(id, debate)
}

export mutation move_meeting(
  chair: Staff,
  edit db: State,
  edit tx: Tx,
  id: Text,
  meeting: Edit<time.Date>,
) -> time.Date {
  debate = access.to_chair(db, chair, id)
  day = meeting.over(debate.meeting)
  check_still_to_come(day, tx.now)
  db.debates.put(id, SavedDebate { ..debate, meeting: day })
  day
}

export mutation close(
  chair: Staff,
  edit db: State,
  edit tx: Tx,
  seen: Seen<Progress>,
  remarks: Prose,
) {
  id = seen.value.debate_id
  debate = access.to_chair(db, chair, id)
  seen.check_unchanged(
    debates.progress_of(db, id),
    message: "Someone has just made a move. Have a look, and then close the debate.",
  )

  closing = SavedClosing { by: person(db, tx.user_id), at: tx.now, remarks: Private(id, remarks) }
  db.debates.put(id, SavedDebate { ..debate, closing })
}

// The server doesn't know the committee's time zone, and the last one is 12 hours behind UTC.
fn check_still_to_come(meeting: time.Date, now: Moment) {
  if meeting < time.date(now - 12h) {
    fail calls.invalid("That day has already passed.", field: "meeting")
  }
}

fn person(db: State, user_id: Str) -> Person {
  name = db.names.get(user_id) else fail calls.invalid("That person no longer has an account.")
  Person { id: user_id, name }
}
