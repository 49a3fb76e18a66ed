// What each rule in `State.rules` means. They all compare the State before a change with the State
// after it, and read only the rows that differ.
import ../share/point { proposal_number }
import ./state { State }

pub fn closed_debates_are_untouched(before: State, after: State) -> Bool {
  after.debates.all_old_rows(before.debates, debate => debate.closing is none)
    and after.points.all_changes(before.points, (key, _, _) => is_open(before, key.0))
    and after.moves.all_changes(before.moves, (key, _, _) => is_open(before, key.0))
}

fn is_open(db: State, debate_id: Str) -> Bool {
  db.debates.get(debate_id) is some(debate) and debate.closing is none
}

pub fn proposals_are_kept(before: State, after: State) -> Bool {
  after.debates.all_changes(before.debates, (_, old_debate, new_debate) => {
    old_debate is none or new_debate?.proposal == old_debate?.proposal
  })
}

// Screens find a point by its number, so there can't be a gap.
pub fn points_are_numbered_in_order(before: State, after: State) -> Bool {
  after.points.all_changes(before.points, (key, old_point, _) => {
    old_point is not none or key.1 == before.points.count_under(key.0) + 1
  })
}

pub fn only_own_points_change(before: State, after: State, user_id: Str) -> Bool {
  after.points.all_changes(before.points, (key, old_point, new_point) => {
    has_seat(before, key.0, user_id)
      and (old_point is none or old_point?.author.id == user_id)
      and (new_point is none or new_point?.author.id == user_id)
  })
}

fn has_seat(db: State, debate_id: Str, user_id: Str) -> Bool {
  db.debates.get(debate_id) is some(debate) and debate.seat_of(user_id) is not none
}

pub fn points_stay_on_record(before: State, after: State) -> Bool {
  after.points.all_changes(before.points, (_, old_point, new_point) => {
    was = old_point else return true
    now = new_point else return false
    not was.is_withdrawn and now.wording == was.wording and now.posted_at == was.posted_at
  })
}

pub fn new_attacks_have_targets(before: State, after: State) -> Bool {
  after.points.all_changes(before.points, (key, old_point, new_point) => {
    now = new_point else return true
    now.targets.all(target => {
      (old_point is some(was) and was.targets.has(target)) or is_other_point(before, key, target)
    })
  })
}

fn is_other_point(db: State, key: (Text, Int), target: Int) -> Bool {
  target != key.1 and (target == proposal_number or db.points.has((key.0, target)))
}

pub fn moves_are_recorded(before: State, after: State) -> Bool {
  after.moves.all_old_rows(before.moves, _ => false)
    and after.points.all_changes(before.points, (key, _, _) => {
      after.moves.count_under(key.0) > before.moves.count_under(key.0)
    })
}
