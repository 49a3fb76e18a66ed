// What the server saves, and the rules that it follows. Rows are held in memory, and each change is
// synced to a log on disk before the reply is sent.
import time
import server/members
import server/private_rows { Private }
import server/saved_state { Tx }
import server/store
import ../share/person { Person }
import ../share/proposal { Proposal }
import ./roles { Role }

pub type UserName = Text
  where not it.is_blank() and it.char_count() <= 100, "Enter a name of up to 100 characters."

// Whatever people write in a debate is private, and its owner is the debate's id.
pub data Debate {
  proposal: Private<Proposal>,
  opened_by: Person,
  opened_at: Moment,
  meeting: time.Date,
  seats: List<Person>,
}

pub fn Debate.seat_of(self, user_id: Str) -> Person? {
  claim (result is not none) == (any seat in @seats { seat.id == user_id })
  claim if result is some(seat) { seat.id == user_id }

  @seats.first_where(seat => seat.id == user_id)
}

pub type State {
  // By user id. Show these to others, and not email addresses.
  pub names: store.Table<Text, UserName> = store.Table(),
  pub debates: store.Table<Text, Debate> = store.Table(),  // by id
}

pub State is store.Tables

pub const database = saved_state.Database<State>.new()

// Users sign in with an email address that they've shown is theirs. Their session is in a cookie.
pub const store_options: saved_state.Options = saved_state.Options {
  members: members.Options {
    token_transport: :cookie,
    names: :confirmed_emails,
    top_role: Role.admin.rank(),  // So that an admin who leaves can be removed by another.
  },
}

pub State is saved_state.Stored {
  keeps_members = true
  keeps_jobs = true
  staff_role = Role.chair.rank()  // The lowest rank for an export that takes `Staff`.

  // This runs after every change, whichever mutation, job or sign-up made it. If a rule is broken,
  // nothing is saved. Each `proved require` has `stet prove` show that no mutation breaks one.
  fn rules(before: State, after: State, edit tx: Tx) {
    State { names, debates } = after
    is_chair = tx.role >= Role.chair.rank()

    only_own_name = names.all_changes(before.names, (member_id, _, _) => member_id == tx.user_id)
    tx.guard_rule("only a chair can set someone else's name", only_own_name or is_chair)

    by_a_chair = debates.all_changes(before.debates, (_, _, _) => is_chair)
    kept_by_a_chair = tx.keeps_rule("only a chair opens or changes a debate", by_a_chair)
    proved require kept_by_a_chair
  }
}
