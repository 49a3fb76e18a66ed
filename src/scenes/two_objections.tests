// Mei chairs, and Ann, Bo and Cy have seats. Ann has posted #1 and #2 against the proposal, and Bo
// has posted #3 against both of them.
import server/scenarios { TestClient }
import ../../share/replies
import ../committee { Committee, accept, contest, open_debate, post }
import ../people { invited }

// Cy is returned beside the rest.
pub fn two_objections() -> (Committee, TestClient) {
  (chair, (ann, ann_id), (bo, bo_id), (cy, cy_id)) =
    (invited("Mei", :chair).0, invited("Ann"), invited("Bo"), invited("Cy"))
  id = open_debate(chair, [ann_id, bo_id, cy_id])
  _ = post(ann, id, "Cash flow is thin", [0])
  _ = post(ann, id, "One customer is 60% of sales", [0])
  _ = post(bo, id, "A new contract covers both", [1, 2])
  (Committee { id, chair, ann, bo }, cy)
}

pub fn accept_one_and_contest_two(it: Committee) {
  accept(it.ann, it.id, 1, [3])
  contest(it.ann, it.id, 2, "The contract isn't signed")
}

// How #1 and #2 have been left.
pub fn states(it: Committee) -> (replies.ReplyState?, replies.ReplyState?) {
  argument = it.debate().argument
  (replies.state_of(argument, 1), replies.state_of(argument, 2))
}
