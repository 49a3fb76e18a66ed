// Reading debates.
import time
import server/backend { User }
import ../share/proposal { Proposal }
import ../share/labels
import ./access
import ./state { State }

pub data Summary { key id: Text, proposal: Proposal, meeting: time.Date }

export query list(user: User, db: State) -> List<Summary> {
  access.visits(db, user).map(visit => Summary {
    id: visit.id,
    proposal: visit.read(visit.debate.proposal),
    meeting: visit.debate.meeting,
  })
}
