// Proves that asking about a debate tells a stranger nothing, not even that it exists. Nothing
// calls this code.
import calls { Seen }
import server/backend { Tx, User }
import ../share/point { Wording }
import ../share/proposal { Line }
import ./debates
import ./points
import ./roles { Role }
import ./state { State }

// Every export that a member can call with a debate's id. Add a case for each new one.
pub type Request =
  | get
  | post(wording: Wording, targets: List<Int>)
  | attack(number: Int, target: Int)
  | drop_attack(number: Int, target: Int)
  | withdraw(number: Int)
  | accept(number: Int, rebuttals: Seen<List<Int>>)
  | contest(number: Int, reason: Line)

// A member who has no seat is refused just as they'd be by any server that has no such debate.
pub fn stranger_learns_nothing(
  edit db: State,
  edit without_it: State,
  user: User,
  edit tx: Tx,
  id: Text,
  request: Request,
) -> ProofOnly<Bool> fails nothing {
  claim result

  // This doesn't ask access.stet, or a mistake there would change the rule along with the code.
  is_seated = db.debates.get(id) is some(debate) and debate.seats.any(seat => seat.id == user.id)
  if is_seated or user.role >= Role.chair.rank() { return proof_only(true) }
  if without_it.debates.has(id) { return proof_only(true) }

  outcome = outcome_of(() => send(edit db, user, edit tx, id, request))
  if_absent = outcome_of(() => send(edit without_it, user, edit tx, id, request))
  proof_only(outcome is :refused(_) and identical(outcome, if_absent))
}

type Outcome<E> = accepted | refused(E)

fn outcome_of<E>(call: fn() fails E) -> Outcome<E> {
  call() catch refusal { return :refused(refusal) }
  :accepted
}

fn send(edit db: State, user: User, edit tx: Tx, id: Text, request: Request) {
  match request {
    :get => _ = debates.get(user, db, id)
    :post(wording, targets) => _ = points.post(user, edit db, edit tx, id, wording, targets)
    :attack(number, target) => points.attack(user, edit db, edit tx, id, number, target)
    :drop_attack(number, target) => points.drop_attack(user, edit db, edit tx, id, number, target)
    :withdraw(number) => points.withdraw(user, edit db, edit tx, id, number)
    :accept(number, rebuttals) => points.accept(user, edit db, edit tx, id, number, rebuttals)
    :contest(number, reason) => points.contest(user, edit db, edit tx, id, number, reason)
  }
}
