// A debate as one person is shown it.
import time
import ./agenda { Agenda }
import ./argument { Argument }
import ./cover { StandIns }
import ./history { Move }
import ./person { Person }
import ./point { proposal_number }
import ./proposal { Proposal, Prose }
import ./replies
import ./setbacks

pub data Closing { by: Person, at: Moment, remarks: Prose }

// How far a debate had got when someone looked at it.
pub data Progress { debate_id: Text, move_count: Int }

pub data Debate {
  id: Text,
  proposal: Proposal,
  meeting: time.Date,
  seats: List<Person>,
  stand_ins: StandIns,
  argument: Argument,
  moves: List<Move>,
  progress: Progress,
  closing: Closing?,
  has_right_of_reply: Bool,  // It hasn't if it was closed before there were replies.
  reader_id: Text,
  may_post: Bool,
  may_chair: Bool,
}

// How a defeated objection is shown. `title` is for a badge, and `phrase` for a sentence.
pub table ShownState | title: Str         | phrase: Str {
  settled            | "Settled"          | "settled"
  contested          | "Contested"        | "contested"
  awaiting           | "Awaiting a reply" | "awaiting a reply"
  no_reply           | "No reply"         | "with no reply"
}

pub fn Debate.agenda(self) -> Agenda { Agenda(@argument, @has_right_of_reply) }

pub fn Debate.stand_in_for(self, user_id: Str) -> Person? {
  stand_in = try @stand_ins.get(user_id)
  @seats.first_where(seat => seat.id == stand_in)
}

// The people whom the reader stands in for.
pub fn Debate.covered(self) -> List<Person> { cover.covered_by(@seats, @stand_ins, @reader_id) }

// How many points the reader has to answer, which includes those of the people covered.
pub fn Debate.setback_count(self) -> Int {
  claim result == cover.due_from(@argument, @seats, @stand_ins, @reader_id)

  setbacks.count_of(@argument, @reader_id) + cover.count_for(@argument, @covered())
}

// How to show an objection that's neither settled nor contested. A closed debate awaits nothing.
pub fn Debate.state_without_reply(self) -> ShownState {
  if @closing is none { :awaiting } else { :no_reply }
}

// How to show a defeated objection. It's none for any other point.
pub fn Debate.reply_state(self, number: Int) -> ShownState? {
  state = try @reply_state_at(@argument, number)
  if state is :awaiting { @state_without_reply() } else { state }
}

// The same, as it was shown when a move had just left the argument as `then`. Every move was made
// while the debate was open, so a later closing makes no difference.
pub fn Debate.reply_state_at(self, then: Argument, number: Int) -> ShownState? {
  if not @has_right_of_reply { return none }
  match try replies.state_of(then, number) {
    :settled => :settled
    :contested => :contested
    :awaiting => :awaiting
  }
}

// The chair who opened a debate is named on its proposal, but that isn't a point of theirs.
pub fn Debate.is_mine(self, number: Int) -> Bool {
  number != proposal_number and @argument.points[number].author.id == @reader_id
}

// Whether to offer the reader the buttons that change this point. The server checks for itself.
pub fn Debate.may_change(self, number: Int) -> Bool {
  @may_post and @is_mine(number) and not @argument.points[number].is_withdrawn
}

pub fn Debate.has_seat(self, user_id: Str) -> Bool { @seats.any(seat => seat.id == user_id) }
