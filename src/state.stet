// What the server saves, and the rules that it follows. Rows are held in memory, and each change is
// synced to a log on disk before the reply is sent.
import time
import server/members
import server/private_rows { Private }
import server/saved_state { Tx }
import server/store
import ../share/history { Move }
import ../share/person { Person }
import ../share/point { Wording, proposal_number }
import ../share/proposal { Proposal, Prose }
import ./roles { Role }

pub type UserName = Text
  where not it.is_blank() and it.char_count() <= 100, "Enter a name of up to 100 characters."

// Whatever people write in a debate is private, and its owner is the debate's id.
pub data SavedDebate {
  proposal: Private<Proposal>,
  opened_by: Person,
  opened_at: Moment,
  meeting: time.Date,
  seats: List<Person>,
  closing: SavedClosing? = none,
}

pub data SavedClosing { by: Person, at: Moment, remarks: Private<Prose> }

pub fn SavedDebate.seat_of(self, user_id: Str) -> Person? {
  claim (result is not none) == (any seat in @seats { seat.id == user_id })
  claim if result is some(seat) { seat.id == user_id }

  @seats.first_where(seat => seat.id == user_id)
}

// Labels aren't saved. They're worked out from these rows whenever they're shown.
pub data SavedPoint {
  author: Person,
  posted_at: Moment,
  wording: Private<Wording>,
  targets: List<Int>,
  is_withdrawn: Bool = false,
}

pub type State {
  // By user id. Show these to others, and not email addresses.
  pub names: store.Table<Text, UserName> = store.Table(),
  pub debates: store.Table<Text, SavedDebate> = store.Table(),       // by id
  pub points: store.Table<(Text, Int), SavedPoint> = store.Table(),  // by debate and number
  pub moves: store.Table<(Text, Int), Move> = store.Table(),         // by debate, and in order
}

pub State is store.Tables

pub const database = saved_state.Database<State>.new()

// Users sign in with an email address that they've shown is theirs. Their session is in a cookie.
pub const store_options: saved_state.Options = saved_state.Options {
  members: members.Options {
    token_transport: :cookie,
    names: :confirmed_emails,
    top_role: Role.admin.rank(),  // So that an admin who leaves can be removed by another.
  },
}

pub State is saved_state.Stored {
  keeps_members = true
  keeps_jobs = true
  staff_role = Role.chair.rank()  // The lowest rank for an export that takes `Staff`.

  // This runs after every change, whichever mutation, job or sign-up made it. If a rule is broken,
  // nothing is saved. Each `proved require` has `stet prove` show that no mutation breaks one.
  fn rules(before: State, after: State, edit tx: Tx) {
    State { names, debates, points, moves } = after
    is_chair = tx.role >= Role.chair.rank()

    only_own_name = names.all_changes(before.names, (member_id, _, _) => member_id == tx.user_id)
    tx.guard_rule("only a chair can set someone else's name", only_own_name or is_chair)

    by_a_chair = debates.all_changes(before.debates, (_, _, _) => is_chair)
    kept_by_a_chair = tx.keeps_rule("only a chair opens or changes a debate", by_a_chair)
    proved require kept_by_a_chair

    closed_is_final = debates.all_old_rows(before.debates, debate => debate.closing is none)
      and points.all_changes(before.points, (key, _, _) => before.is_open(key.0))
      and moves.all_changes(before.moves, (key, _, _) => before.is_open(key.0))
    kept_closed = tx.keeps_rule("nothing changes once a debate is closed", closed_is_final)
    proved require kept_closed

    keeps_proposal = debates.all_changes(before.debates, (_, old_debate, new_debate) => {
      old_debate is none or new_debate?.proposal == old_debate?.proposal
    })

    kept_proposal = tx.keeps_rule("a proposal isn't reworded or deleted", keeps_proposal)
    proved require kept_proposal

    // Screens find a point by its number, so there can't be a gap.
    is_next = points.all_changes(before.points, (key, old_point, _) => {
      old_point is not none or key.1 == before.points.count_under(key.0) + 1
    })

    kept_numbering = tx.keeps_rule("a new point gets the next number", is_next)
    proved require kept_numbering

    by_its_author = points.all_changes(before.points, (key, old_point, new_point) => {
      before.has_seat(key.0, tx.user_id)
        and (old_point is none or old_point?.author.id == tx.user_id)
        and (new_point is none or new_point?.author.id == tx.user_id)
    })

    kept_by_its_author =
      tx.keeps_rule("only its author, who has a seat, posts or changes a point", by_its_author)
    proved require kept_by_its_author

    stays_on_record = points.all_changes(before.points, (_, old_point, new_point) => {
      was = old_point else return true
      now = new_point else return false
      not was.is_withdrawn and now.wording == was.wording and now.posted_at == was.posted_at
    })

    kept_on_record =
      tx.keeps_rule("a point isn't reworded, deleted or brought back", stays_on_record)
    proved require kept_on_record

    attacks_others = points.all_changes(before.points, (key, old_point, new_point) => {
      now = new_point else return true
      now.targets.all(target => {
        (old_point is some(was) and was.targets.has(target)) or before.is_other_point(key, target)
      })
    })

    kept_attacks_others =
      tx.keeps_rule("a point only attacks other points of its debate", attacks_others)
    proved require kept_attacks_others

    is_recorded = moves.all_old_rows(before.moves, _ => false)
      and points.all_changes(before.points, (key, _, _) => {
        moves.count_under(key.0) > before.moves.count_under(key.0)
      })

    kept_history =
      tx.keeps_rule("each move is added to a history that's never rewritten", is_recorded)
    proved require kept_history
  }
}

fn State.is_open(self, debate_id: Str) -> Bool {
  @debates.get(debate_id) is some(debate) and debate.closing is none
}

fn State.has_seat(self, debate_id: Str, user_id: Str) -> Bool {
  @debates.get(debate_id) is some(debate) and debate.seat_of(user_id) is not none
}

fn State.is_other_point(self, key: (Text, Int), target: Int) -> Bool {
  target != key.1 and (target == proposal_number or @points.has((key.0, target)))
}
