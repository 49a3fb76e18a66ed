// What a chair does to a debate. Taking `Staff` refuses everyone else.
import calls { Edit, Seen }
import time
import unicode
import server/backend { Staff, Tx }
import server/private_rows { Private }
import ../share/debate { Progress }
import ../share/person { Person }
import ../share/proposal { Proposal, Prose }
import ../share/typed { check_one_line, is_one_line }
import ./access
import ./debates
import ./state { database, SavedClosing, SavedDebate, State }
import ./validity

// Two people can have the same name, so a chair is shown their addresses too.
pub data Candidate { key id: Text, name: Text, email: Text }
pub data Roster { me: Candidate, others: List<Candidate> }

spec fn is_open(db: State, id: Text) -> Bool {
  db.debates.row(id) is some(debate) and debate.closing is none
}

spec fn has_seat(db: State, id: Text, user_id: Text) -> Bool {
  db.debates.row(id) is some(debate) and (any seat in debate.seats { seat.id == user_id })
}

spec fn stand_in_of(db: State, id: Text, user_id: Text) -> Text? {
  db.debates.row(id)?.stand_ins.get(user_id)
}

// It's still that day, or an earlier one, somewhere on Earth.
spec fn is_still_to_come(day: time.Date, now: Moment) -> Bool { time.date(now - 12h) <= day }

// Everyone who can sign in or has been invited to, by name.
export query roster(chair: Staff) -> Roster {
  everyone = database.members()
    .list().items
    .filter(account => not account.disabled)
    .map(account => Candidate {
      id: account.id,
      name: person(database.state(), account.id).name,
      email: account.name,
    })
    .sorted_by(candidate => unicode.lower(candidate.name))
  me = everyone.first_where(it => it.id == chair.id)
    else fail calls.forbidden("Your account has been disabled.")
  Roster { me, others: everyone.filter(it => it.id != chair.id) }
}

// Seats the chair and the people in `seats`, and returns the debate's id.
export mutation open(
  _chair: Staff,
  edit db: State,
  edit tx: Tx,
  proposal: Proposal,
  meeting: time.Date,
  seats: List<Text>,
) -> Text {
  claim succeeds
    == (is_still_to_come(meeting, old tx.now)
      and is_one_line(proposal.title)
      and is_one_line(proposal.borrower)
      and is_one_line(proposal.terms)
      and (old db).names.row(old tx.user_id) is not none
      and (every user_id in seats { (old db).names.row(user_id) is not none }))
  claim if succeeds {
    is_open(db, result)
      and db.debates.row(result)?.meeting == meeting
      and db.debates.row(result)?.proposal == Private(result, proposal)
      and (every user_id: Text {
        has_seat(db, result, user_id) == (user_id == old tx.user_id or seats.has(user_id))
      })
  }

  claim if succeeds {
    every user_id: Text { stand_in_of(db, result, user_id) is none }
  }

  check_one_line(proposal.title, "proposal.title")
  check_one_line(proposal.borrower, "proposal.borrower")
  check_one_line(proposal.terms, "proposal.terms")
  check_still_to_come(meeting, tx.now)
  opened_by = person(db, tx.user_id)
  var people: List<Person> = [copy opened_by]
  invited = Set.of(seats).keys()
  for done, user_id in invited {
    invariant every seat in people { db.names.row(seat.id) is some(name) and name == seat.name }
    invariant every other: Text {
      people.any(seat => seat.id == other) == (other == opened_by.id or invited[..done].has(other))
    }

    if user_id != opened_by.id { people.push(person(db, user_id)) }
  }

  id = tx.new_id()
  db.debates.insert(id, SavedDebate {
    proposal: Private(id, proposal),
    opened_by,
    opened_at: tx.now,
    meeting,
    seats: people,
  })

  id
}

export mutation seat(chair: Staff, edit db: State, id: Text, user_id: Text) {
  claim succeeds
    == (is_open(old db, id)
      and (has_seat(old db, id, user_id) or (old db).names.row(user_id) is not none))
  claim if succeeds {
    every other: Text {
      has_seat(db, id, other) == (other == user_id or has_seat(old db, id, other))
    }
  }

  // A new seat brings no cover back.
  claim every other: Text { stand_in_of(db, id, other) == stand_in_of(old db, id, other) }

  var debate = access.to_chair(db, chair, id)
  if debate.seat_of(user_id) is not none { return }
  debate.seats.push(person(db, user_id))
  db.debates.put(id, debate)
}

// Their points stay in the debate. Any cover that they gave or had ends.
export mutation unseat(chair: Staff, edit db: State, id: Text, user_id: Text) {
  claim succeeds == is_open(old db, id)
  claim if succeeds {
    every other: Text {
      has_seat(db, id, other) == (other != user_id and has_seat(old db, id, other))
    }
  }

  claim if succeeds {
    every other: Text {
      was = stand_in_of(old db, id, other)
      stand_in_of(db, id, other) == (if other == user_id or was == user_id { none } else { was })
    }
  }

  var debate = access.to_chair(db, chair, id)
  debate.unseat(user_id)
  db.debates.put(id, debate)
}

// Names or replaces the stand-in for `user_id`, or with none removes them.
export mutation set_stand_in(
  chair: Staff,
  edit db: State,
  id: Text,
  user_id: Text,
  stand_in: Edit<Text?>,
) -> Text? {
  claim if stand_in.over(stand_in_of(old db, id, user_id)) returns wanted {
    is_another_seat =
      wanted is not some(other) or (other != user_id and has_seat(old db, id, other))
    succeeds == (is_open(old db, id) and has_seat(old db, id, user_id) and is_another_seat)
      and (if succeeds { result == wanted })
  }

  claim if succeeds {
    every other: Text {
      stand_in_of(db, id, other)
        == (if other == user_id { result } else { stand_in_of(old db, id, other) })
    }
  }

  // It isn't a move, and it changes nothing that a label or a dispute is worked out from.
  claim identical(db.points, old db.points) and identical(db.moves, old db.moves)
  claim db.debates.differs_only_at(old db.debates, id)
  claim if (old db).debates.row(id) is some(was) {
    db.debates.row(id) is some(now) and now == SavedDebate { ..was, stand_ins: now.stand_ins }
  }

  var debate = access.to_chair(db, chair, id)
  if debate.seat_of(user_id) is none {
    fail calls.invalid("Only someone who has a seat in this debate can have a stand-in.")
  }

  wanted = stand_in.over(debate.stand_ins.get(user_id))
  if wanted is some(other) {
    if other == user_id or debate.seat_of(other) is none {
      fail calls.invalid("A stand-in has to be another person who has a seat in this debate.")
    }

    debate.stand_ins[user_id] = other
  } else {
    _ = debate.stand_ins.swap_remove(user_id)
  }

  db.debates.put(id, debate)
  wanted
}

export mutation move_meeting(
  chair: Staff,
  edit db: State,
  edit tx: Tx,
  id: Text,
  meeting: Edit<time.Date>,
) -> time.Date {
  claim if (old db).debates.row(id) is some(saved) and meeting.over(saved.meeting) returns wanted {
    succeeds == (saved.closing is none and is_still_to_come(wanted, old tx.now))
      and (if succeeds { result == wanted })
  }

  claim if succeeds { db.debates.row(id)?.meeting == result }

  debate = access.to_chair(db, chair, id)
  day = meeting.over(debate.meeting)
  check_still_to_come(day, tx.now)
  db.debates.put(id, SavedDebate { ..debate, meeting: day })
  day
}

export mutation close(
  chair: Staff,
  edit db: State,
  edit tx: Tx,
  seen: Seen<Progress>,
  remarks: Prose,
) {
  // It's closed exactly when it's open, and has no move beyond those that the chair was shown.
  spec shown = seen.value
  claim succeeds
    == (is_open(old db, shown.debate_id)
      and shown.move_count == validity.move_count(old db, shown.debate_id)
      and (old db).names.row(old tx.user_id) is not none)
  claim if succeeds {
    db.debates.row(shown.debate_id)?.closing?.remarks == Private(shown.debate_id, remarks)
  }

  claim identical(db.points, old db.points) and identical(db.moves, old db.moves)

  id = seen.value.debate_id
  debate = access.to_chair(db, chair, id)
  seen.check_unchanged(
    debates.progress_of(db, id),
    message: "Someone has just made a move. Have a look, and then close the debate.",
  )

  closing = SavedClosing {
    by: person(db, tx.user_id),
    at: tx.now,
    remarks: Private(id, remarks),
    had_right_of_reply: true,
  }

  db.debates.put(id, SavedDebate { ..debate, closing })
}

// The server doesn't know the committee's time zone, and the last one is 12 hours behind UTC.
fn check_still_to_come(meeting: time.Date, now: Moment) {
  if meeting < time.date(now - 12h) {
    fail calls.invalid("That day has already passed.", field: "meeting")
  }
}

fn person(db: State, user_id: Str) -> Person {
  name = db.names.get(user_id) else fail calls.invalid("That person no longer has an account.")
  Person { id: user_id, name }
}
