// Ann has posted #1 and #2 against the proposal, and Bo has posted #3 against both of them.
import ../../share/replies
import ../committee { Committee, accept, contest, post }
import ./one_objection { one_objection }

pub fn two_objections() -> Committee {
  it = one_objection()
  _ = post(it.ann, it.id, "One customer is 60% of sales", [0])
  _ = post(it.bo, it.id, "A new contract covers both", [1, 2])
  it
}

pub fn accept_one_and_contest_two(it: Committee) {
  accept(it.ann, it.id, 1, [3])
  contest(it.ann, it.id, 2, "The contract isn't signed")
}

// How #1 and #2 have been left.
pub fn states(it: Committee) -> (replies.ReplyState?, replies.ReplyState?) {
  argument = it.debate().argument
  (replies.state_of(argument, 1), replies.state_of(argument, 2))
}
