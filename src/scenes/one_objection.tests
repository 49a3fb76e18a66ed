// Ann has posted #1 against the proposal.
import ../committee { Committee, post }

pub fn one_objection() -> Committee {
  it = Committee()
  _ = post(it.ann, it.id, "Cash flow is thin", [0])
  it
}
