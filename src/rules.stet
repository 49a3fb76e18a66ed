// What each rule in `State.rules` means. They all compare the State before a change with the State
// after it, and read only the rows that differ.
import ../share/person { Person }
import ../share/point { max_points, max_targets, proposal_number }
import ./state { SavedAction, SavedDebate, SavedPoint, State }

pub fn closed_debates_are_untouched(before: State, after: State) -> Bool {
  after.debates.all_old_rows(before.debates, debate => debate.closing is none)
    and after.points.all_changes(before.points, (key, _, _) => is_open(before, key.0))
    and after.moves.all_changes(before.moves, (key, _, _) => is_open(before, key.0))
}

fn is_open(db: State, debate_id: Str) -> Bool {
  db.debates.get(debate_id) is some(debate) and debate.closing is none
}

pub fn proposals_are_kept(before: State, after: State) -> Bool {
  after.debates.all_changes(before.debates, (_, old_debate, new_debate) => {
    old_debate is none or new_debate?.proposal == old_debate?.proposal
  })
}

pub fn chairs_sign_for_themselves(before: State, after: State, user_id: Str, now: Moment) -> Bool {
  after.debates.all_changes(before.debates, (_, old_debate, new_debate) => {
    debate = new_debate else return true
    if debate.closing is some(closing) and old_debate?.closing != debate.closing {
      if not is_signed(before, closing.by, user_id) or closing.at != now { return false }
    }

    was = old_debate
      else return is_signed(before, debate.opened_by, user_id) and debate.opened_at == now
    debate.opened_by == was.opened_by and debate.opened_at == was.opened_at
  })
}

fn is_signed(db: State, by: Person, user_id: Str) -> Bool {
  by.id == user_id and has_own_name(db, by)
}

fn has_own_name(db: State, person: Person) -> Bool {
  db.names.get(person.id) is some(name) and name == person.name
}

pub fn seats_keep_their_names(before: State, after: State) -> Bool {
  after.debates.all_changes(before.debates, (_, old_debate, new_debate) => {
    debate = new_debate else return true
    debate.seats.all(seat => {
      if old_debate is some(was) and was.seats.any(other => other.id == seat.id) {
        was.seats.has(seat)
      } else {
        has_own_name(before, seat)
      }
    })
  })
}

// The rule above looks at a change to a debate, and this one at a change to an account.
pub fn seats_are_not_left_behind(before: State, after: State) -> Bool {
  after.names.all_changes(before.names, (user_id, old_name, _) => {
    old_name is none or after.debates.all().keys().all(id => {
      debate = after.debates.get(id) else return true
      debate.closing is not none
        or debate.seats.all(seat => seat.id != user_id or has_own_name(after, seat))
    })
  })
}

// It's true of every debate to begin with, since inspection.stet checks that at each start.
pub fn cover_stays_between_seats(before: State, after: State) -> Bool {
  after.debates.all_changes(before.debates, (_, old_debate, new_debate) => {
    debate = new_debate else return true
    is_cover_between_seats(debate) or (old_debate is some(was) and not is_cover_between_seats(was))
  })
}

pub fn is_cover_between_seats(debate: SavedDebate) -> Bool {
  debate.stand_ins.all((covered, stand_in) => {
    covered != stand_in
      and debate.seats.any(seat => seat.id == covered)
      and debate.seats.any(seat => seat.id == stand_in)
  })
}

// Words that had another owner could be unlocked by the people in another debate.
pub fn words_belong_to_their_debate(before: State, after: State) -> Bool {
  after.debates.all_changes(before.debates, (id, old_debate, new_debate) => {
    debate = new_debate else return true
    (old_debate is not none or debate.proposal.owner == id)
      and (debate.closing is none or debate.closing?.remarks.owner == id)
  })
    and after.points.all_changes(before.points, (key, old_point, new_point) => {
      now = new_point else return true
      (old_point is not none or now.wording.owner == key.0)
        and (now.reply == old_point?.reply
          or now.reply is not some(:contested(reason))
          or reason.owner == key.0)
    })
}

// Screens find a point by its number, so there can't be a gap.
pub fn points_are_numbered_in_order(before: State, after: State) -> Bool {
  after.points.all_changes(before.points, (key, old_point, _) => {
    old_point is not none or key.1 == before.points.count_under(key.0) + 1
  })
}

pub fn only_own_points_change(before: State, after: State, user_id: Str) -> Bool {
  after.points.all_changes(before.points, (key, old_point, new_point) => {
    seat = before.debates.get(key.0)?.seat_of(user_id) else return false
    was = old_point else return new_point?.author == seat
    was.author.id == user_id and (new_point is none or new_point?.author == was.author)
  })
}

pub fn points_stay_on_record(before: State, after: State) -> Bool {
  after.points.all_changes(before.points, (_, old_point, new_point) => {
    was = old_point else return true
    now = new_point else return false
    not was.is_withdrawn and now.wording == was.wording and now.posted_at == was.posted_at
  })
}

pub fn new_attacks_have_targets(before: State, after: State) -> Bool {
  after.points.all_changes(before.points, (key, old_point, new_point) => {
    now = new_point else return true
    now.targets.all(target => {
      (old_point is some(was) and was.targets.has(target)) or is_other_point(before, key, target)
    })
  })
}

fn is_other_point(db: State, key: (Text, Int), target: Int) -> Bool {
  target != key.1
    and (target == proposal_number or db.points.get((key.0, target))?.is_withdrawn == false)
}

pub fn debates_stay_within_limits(before: State, after: State) -> Bool {
  after.points.all_changes(before.points, (key, old_point, new_point) => {
    now = new_point else return true
    was = old_point else return key.1 <= max_points and now.targets.size <= max_targets
    now.targets.size <= max(max_targets, was.targets.size)
  })
}

pub fn history_only_grows(before: State, after: State) -> Bool {
  after.moves.all_changes(before.moves, (key, old_move, _) => {
    old_move is none and key.1 == before.moves.count_under(key.0)
  })
}

// A point only changes along with a move that names it, and a move says just what its point did. So
// whoever adds a move has changed a point, which takes a seat.
pub fn moves_match_changes(before: State, after: State, now: Moment) -> Bool {
  after.points.all_changes(before.points, (key, _, _) => {
    after.moves.get((key.0, before.moves.count_under(key.0)))?.number == key.1
  })
    and after.moves.all_changes(before.moves, (key, _, new_move) => {
      move = new_move else return false
      point = after.points.get((key.0, move.number)) else return false
      move.at == now and describes(move.action, before.points.get((key.0, move.number)), point, now)
    })
}

fn describes(action: SavedAction, old_point: SavedPoint?, point: SavedPoint, now: Moment) -> Bool {
  was = old_point
    else return action == :posted(point.targets)
      and not point.is_withdrawn
      and point.reply is none
      and point.posted_at == now

  if action is not :replied(_) and point.reply != was.reply { return false }
  match action {
    :posted(_) => false
    :attacked(target) => not was.targets.has(target)
      and point.targets == was.targets + [target]
      and point.is_withdrawn == was.is_withdrawn
    :dropped(target) => was.targets.has(target)
      and point.targets == was.targets.filter(other => other != target)
      and point.is_withdrawn == was.is_withdrawn
    :withdrew => point.is_withdrawn and not was.is_withdrawn and point.targets == was.targets
    :replied(reply) => was.targets.has(proposal_number)
      and was.reply != reply
      and point == SavedPoint { ..was, reply }
  }
}
