// Mei chairs, and Ann and Bo have seats. Ann has posted #1 against the proposal.
import ../committee { Committee, open_debate, post }
import ../people { invited }

pub fn one_objection() -> Committee {
  (chair, (ann, ann_id), (bo, bo_id)) = (invited("Mei", :chair).0, invited("Ann"), invited("Bo"))
  id = open_debate(chair, [ann_id, bo_id])
  _ = post(ann, id, "Cash flow is thin", [0])
  Committee { id, chair, ann, bo }
}
