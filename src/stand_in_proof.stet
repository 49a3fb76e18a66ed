// Proves that a change of stand-in leaves every reader with the same labels and disputes. Nothing
// calls this code.
import calls { Edit }
import server/backend { Staff, User }
import ./chair
import ./debates
import ./state { State }
import ./validity

// An agenda is worked out from just these two fields.
pub fn standing_in_decides_nothing(
  staff: Staff,
  reader: User,
  edit db: State,
  id: Text,
  user_id: Text,
  stand_in: Edit<Text?>,
) -> ProofOnly<Bool> {
  claim if succeeds and validity.is_valid(old db) { result }

  before = debates.get(reader, db, id)
  _ = chair.set_stand_in(staff, edit db, id, user_id, stand_in)
  after = debates.get(reader, db, id)
  proof_only(
    after.argument == before.argument and after.has_right_of_reply == before.has_right_of_reply
  )
}
