// A debate as one person is shown it.
import time
import ./argument { Argument }
import ./history { Move }
import ./person { Person }
import ./proposal { Proposal }

pub data Closing { by: Person, at: Moment, remarks: Text }

// How far a debate had got when someone looked at it.
pub data Progress { debate_id: Text, move_count: Int }

pub data Debate {
  id: Text,
  proposal: Proposal,
  meeting: time.Date,
  seats: List<Person>,
  argument: Argument,
  moves: List<Move>,
  progress: Progress,
  closing: Closing?,
  reader_id: Text,
  may_post: Bool,
  may_chair: Bool,
}
