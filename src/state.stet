// What the server saves, and the rules that it follows. Rows are held in memory, and each change is
// synced to a log on disk before the reply is sent.
import time
import server/members
import server/private_rows { Private }
import server/saved_state { Tx }
import server/store
import ../share/cover { StandIns }
import ../share/history { Move }
import ../share/person { Person }
import ../share/point { Reply, Wording }
import ../share/proposal { Line, Proposal, Prose }
import ../share/typed { is_one_line }
import ./roles { Role }
import ./rules
import ./validity { is_valid }

pub type UserName = Text
  where not it.is_blank() and it.char_count() <= 100, "Enter a name of up to 100 characters."

// Whatever people write in a debate is private, and its owner is the debate's id.
pub data SavedDebate {
  proposal: Private<Proposal>,
  opened_by: Person,
  opened_at: Moment,
  meeting: time.Date,
  seats: List<Person>,
  closing: SavedClosing? = none,
  stand_ins: StandIns = Map(),
}

pub data SavedClosing {
  by: Person,
  at: Moment,
  remarks: Private<Prose>,
  had_right_of_reply: Bool = false,  // A closing from before there were replies is read as false.
}

pub fn SavedDebate.has_right_of_reply(self) -> Bool { @closing?.had_right_of_reply != false }

pub fn SavedDebate.seat_of(self, user_id: Str) -> Person? {
  claim (result is not none) == (any seat in @seats { seat.id == user_id })
  claim if result is some(seat) { seat.id == user_id }

  @seats.first_where(seat => seat.id == user_id)
}

// Cover ends along with either seat.
pub fn SavedDebate.unseat(edit self, user_id: Str) {
  @seats.retain(seat => seat.id != user_id)
  @stand_ins.retain((covered, stand_in) => covered != user_id and stand_in != user_id)
}

// Labels aren't saved. They're worked out from these rows whenever they're shown.
pub data SavedPoint {
  author: Person,
  posted_at: Moment,
  wording: Private<Wording>,
  targets: List<Int>,
  is_withdrawn: Bool = false,
  reply: SavedReply? = none,
}

// These are Reply, Move and Action, but with a contest's reason kept private.
pub type SavedReply = accepted(rebuttals: List<Int>) | contested(reason: Private<Line>)
pub data SavedMove { number: Int, action: SavedAction, at: Moment }

pub type SavedAction =
  | posted(targets: List<Int>)
  | attacked(target: Int)
  | dropped(target: Int)
  | withdrew
  | replied(reply: SavedReply)

pub fn saved_reply(debate_id: Str, reply: Reply) -> SavedReply {
  match reply {
    :accepted(rebuttals) => :accepted(rebuttals)
    :contested(reason) => :contested(Private(debate_id, reason))
  }
}

pub fn saved_move(debate_id: Str, move: Move) -> SavedMove {
  action: SavedAction = match move.action {
    :posted(targets) => :posted(targets)
    :attacked(target) => :attacked(target)
    :dropped(target) => :dropped(target)
    :withdrew => :withdrew
    :replied(reply) => :replied(saved_reply(debate_id, reply))
  }

  SavedMove { number: move.number, action, at: move.at }
}

pub type State {
  // By user id. Show these to others, and not email addresses.
  pub names: store.Table<Text, UserName> = store.Table(),
  pub debates: store.Table<Text, SavedDebate> = store.Table(),       // by id
  pub points: store.Table<(Text, Int), SavedPoint> = store.Table(),  // by debate and number
  pub moves: store.Table<(Text, Int), SavedMove> = store.Table(),    // by debate, and in order
}

pub State is store.Tables

pub const database = saved_state.Database<State>.new()

// Users sign in with an email address that they've shown is theirs. Their session is in a cookie.
pub const store_options: saved_state.Options = saved_state.Options {
  members: members.Options {
    token_transport: :cookie,
    names: :confirmed_emails,
    top_role: Role.admin.rank(),  // So that an admin who leaves can be removed by another.
  },
}

pub State is saved_state.Stored {
  keeps_members = true
  keeps_jobs = true
  staff_role = Role.chair.rank()  // The lowest rank for an export that takes `Staff`.

  // This runs after every change, whichever mutation or job made it. If a rule is broken,
  // nothing is saved. Each `proved require` has `stet prove` show that no mutation breaks one.
  fn rules(before: State, after: State, edit tx: Tx) {
    State { names, debates, points: _, moves: _ } = after
    is_chair = tx.role >= Role.chair.rank()

    only_own_name = names.all_changes(before.names, (member_id, _, _) => member_id == tx.user_id)
    tx.guard_rule("only a chair can set someone else's name", only_own_name or is_chair)

    kept_one_line = tx.keeps_rule(
      "a new name is one line",
      names.all_changes(
        before.names,
        (_, was, name) => name == was or name is not some(new) or is_one_line(new),
      ),
    )
    proved require kept_one_line

    by_a_chair = debates.all_changes(before.debates, (_, _, _) => is_chair)
    kept_by_a_chair = tx.keeps_rule("only a chair opens or changes a debate", by_a_chair)
    proved require kept_by_a_chair

    kept_closed = tx.keeps_rule(
      "nothing changes once a debate is closed",
      rules.closed_debates_are_untouched(before, after),
    )
    proved require kept_closed

    kept_proposal =
      tx.keeps_rule("a proposal isn't reworded or deleted", rules.proposals_are_kept(before, after))
    proved require kept_proposal

    kept_signatures = tx.keeps_rule(
      "a debate names just who opened and closed it, and when",
      rules.chairs_sign_for_themselves(before, after, tx.user_id, tx.now),
    )
    proved require kept_signatures

    kept_disputes = tx.keeps_rule(
      "closing a debate takes no dispute off its agenda",
      debates.all_changes(before.debates, (_, _, debate) => debate?.has_right_of_reply() != false),
    )
    proved require kept_disputes

    kept_seat_names = tx.keeps_rule(
      "a seat keeps the name that its holder had when they were seated",
      rules.seats_keep_their_names(before, after),
    )
    proved require kept_seat_names

    kept_holders = tx.keeps_rule(
      "someone with a seat in an open debate isn't renamed or deleted",
      rules.seats_are_not_left_behind(before, after),
    )
    proved require kept_holders

    kept_cover = tx.keeps_rule(
      "a stand-in isn't the person covered, and both have seats",
      rules.cover_stays_between_seats(before, after),
    )
    proved require kept_cover

    kept_numbering = tx.keeps_rule(
      "a new point gets the next number",
      rules.points_are_numbered_in_order(before, after),
    )
    proved require kept_numbering

    kept_authorship = tx.keeps_rule(
      "only its author, who has a seat, posts or changes a point",
      rules.only_own_points_change(before, after, tx.user_id),
    )
    proved require kept_authorship

    kept_record = tx.keeps_rule(
      "a point isn't reworded, deleted or brought back",
      rules.points_stay_on_record(before, after),
    )
    proved require kept_record

    kept_targets = tx.keeps_rule(
      "a new attack is on another point of the debate, which isn't withdrawn",
      rules.new_attacks_have_targets(before, after),
    )
    proved require kept_targets

    kept_limits = tx.keeps_rule(
      "a debate has at most 300 points, and a point 12 attacks",
      rules.debates_stay_within_limits(before, after),
    )
    proved require kept_limits

    kept_words = tx.keeps_rule(
      "what's written in a debate is private to that debate",
      rules.words_belong_to_their_debate(before, after),
    )
    proved require kept_words

    kept_history = tx.keeps_rule(
      "a move goes at the end of a history that's never rewritten",
      rules.history_only_grows(before, after),
    )
    proved require kept_history

    kept_moves = tx.keeps_rule(
      "each move records just what a point's author did",
      rules.moves_match_changes(before, after, tx.now),
    )
    proved require kept_moves

    // Only the tests that break a rule on purpose skip this.
    if not tx.skips_proof {
      proved require if is_valid(before) { is_valid(after) }
    }
  }
}
