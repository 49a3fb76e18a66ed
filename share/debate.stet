// A debate as one person is shown it.
import time
import ./argument { Argument }
import ./history { Move }
import ./person { Person }
import ./proposal { Proposal }

pub data Debate {
  id: Text,
  proposal: Proposal,
  meeting: time.Date,
  seats: List<Person>,
  argument: Argument,
  moves: List<Move>,
  reader_id: Text,
  may_post: Bool,
  may_chair: Bool,
}
