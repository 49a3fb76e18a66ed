// Plays generated moves on the real server and on a plain model of NOTES.md, and compares them.
import calls { Edit, Seen }
import server/scenarios { TestClient, kill, start }
import ../../share/argument { Argument }
import ../../share/debate { Debate, Progress }
import ../../share/history { Action }
import ../../share/point { Reply }
import ../../share/proposal { Line }
import ../chair
import ../debates
import ../helpers/committee { Committee, accept, contest, open_debate, post }
import ../main { play }
import ../points

with scenarios

type Member = ann | bo

// These are in the order of the debate's first seats. Cy has the last, and takes no part.
type Colleague = chair | ann | bo

fn Member.colleague(self) -> Colleague {
  if self is :ann { :ann } else { :bo }
}

// There are few of these, so that steps often name the same point, or one that isn't there.
type Number = Int where 0 <= it <= 4

table Reason | line: Line {
  unsigned   | "It isn't signed"
  too_late   | "It's too late"
}

type Step =
  | post(Member, targets: List<Number>)
  | attack(Number, target: Number, is_by_author: Bool)
  | drop(Number, target: Number, is_by_author: Bool)
  | withdraw(Number, is_by_author: Bool)
  | accept(Number, is_by_author: Bool, is_from_old_screen: Bool)
  | contest(Number, Reason, is_by_author: Bool)
  | change_seat(Member)
  | set_stand_in(covered: Colleague, stand_in: Colleague?)
  | look  // The old screens catch up.
  | close
  | restart

type Steps = List<Step> where it.size <= 16

data ModelPoint {
  author: Member,
  targets: List<Int>,
  is_withdrawn: Bool = false,
  reply: Reply? = none,
}

// `points` leaves out the proposal, so #1 is first.
data Model {
  points: List<ModelPoint> = [],
  seated: List<Member> = [:ann, :bo],
  stand_ins: Map<Colleague, Colleague> = Map(),  // by the person covered
  move_count: Int = 0,
  moves_seen: Int = 0,
  points_seen: List<ModelPoint> = [],
  is_closed: Bool = false,
}

fn Model.may_speak(self, member: Member) -> Bool { not @is_closed and @seated.has(member) }

fn Model.has_seat(self, colleague: Colleague) -> Bool {
  colleague is :chair or @seated.any(member => member.colleague() == colleague)
}

fn Model.is_live(self, number: Int) -> Bool { @points.get(number - 1)?.is_withdrawn == false }

fn Model.caller(self, number: Int, is_by_author: Bool) -> Member {
  is_anns = @points.get(number - 1)?.author != :bo
  if is_anns == is_by_author { :ann } else { :bo }
}

// A point is taken to stand once each of its attackers is attacked by one that does, until no more
// can be.
fn standing_points(points: [ModelPoint]) -> List<Int> {
  live = List.filled_by(points.size, index => index + 1).filter(n => not points[n - 1].is_withdrawn)
  var standing = List<Int>()
  for _ in live {
    standing = live.filter(n => {
      attackers = live.filter(a => points[a - 1].targets.has(n))
      attackers.all(a => standing.any(s => points[s - 1].targets.has(a)))
    })
  }

  standing
}

// The standing attackers of point `number`.
fn rebuttals(points: [ModelPoint], number: Int) -> List<Int> {
  standing_points(points).filter(n => points[n - 1].targets.has(number))
}

fn Model.shown_rebuttals(self, number: Int, is_old_screen: Bool) -> List<Int> {
  rebuttals(if is_old_screen { @points_seen } else { @points }, number)
}

fn Model.is_defeated_objection(self, number: Int) -> Bool {
  @is_live(number) and @points[number - 1].targets.has(0) and rebuttals(@points, number).size > 0
}

// The defeated objections that are settled, contested and awaiting a reply.
fn Model.sort_objections(self) -> (List<Int>, List<Int>, List<Int>) {
  var settled = List<Int>(), contested = List<Int>(), awaiting = List<Int>()
  for number in 1..=@points.size {
    if not @is_defeated_objection(number) { continue }
    reply = @points[number - 1].reply
    if reply is some(:contested(_)) {
      contested.push(number)
    } else if reply is some(:accepted(all)) and all.all(it => rebuttals(@points, number).has(it)) {
      settled.push(number)
    } else {
      awaiting.push(number)
    }
  }

  (settled, contested, awaiting)
}

// How many points a member has to answer, whether for themselves or as their author's stand-in.
fn Model.to_answer(self, member: Member) -> Int {
  (settled, contested, _) = @sort_objections()
  needing_none = standing_points(@points) + settled + contested
  List.filled_by(@points.size, index => index + 1).count(number => {
    author = @points[number - 1].author
    is_theirs = author == member or @stand_ins.get(author.colleague()) == member.colleague()
    is_theirs and @is_live(number) and not needing_none.has(number)
  })
}

// Returns whether the step is accepted.
fn Model.take_step(edit self, step: Step) -> Bool {
  before = copy @points
  match step {
    :post(author, targets) => {
      if not @may_speak(author) or Set.of(targets).size < targets.size { return false }
      if not targets.all(target => target == 0 or @is_live(target)) { return false }
      @points.push(ModelPoint { author, targets: targets.map(target => Int(target)) })
    }
    :attack(number, target, is_by_author) => {
      if not @may_change(number, is_by_author) { return false }
      if @points[number - 1].targets.has(target) { return true }
      if target == number or not (target == 0 or @is_live(target)) { return false }
      @points[number - 1].targets.push(target)
    }
    :drop(number, target, is_by_author) => {
      if not @may_change(number, is_by_author) { return false }
      @points[number - 1].targets.retain(other => other != target)
    }
    :withdraw(number, is_by_author) => {
      if not @may_change(number, is_by_author) { return false }
      @points[number - 1].is_withdrawn = true
    }
    :accept(number, is_by_author, is_from_old_screen) => {
      if not @may_change(number, is_by_author) or not @is_defeated_objection(number) {
        return false
      }

      shown = @shown_rebuttals(number, is_from_old_screen)
      if shown != rebuttals(@points, number) { return false }
      @points[number - 1].reply = :accepted(shown)
    }
    :contest(number, reason, is_by_author) => {
      if not @may_change(number, is_by_author) or not @is_defeated_objection(number) {
        return false
      }

      @points[number - 1].reply = :contested(reason.line)
    }
    :change_seat(member) => {
      if @is_closed { return false }
      if @seated.has(member) { @seated.retain(it => it != member) } else { @seated.push(member) }
      @stand_ins.retain((covered, stand_in) => not [covered, stand_in].has(member.colleague()))
    }
    :set_stand_in(covered, stand_in) => {
      if @is_closed or not @has_seat(covered) or stand_in == covered { return false }
      if stand_in is some(other) and not @has_seat(other) { return false }
      @stand_ins.retain((person, _) => person != covered)
      if stand_in is some(other) { @stand_ins[covered] = other }
    }
    :close => {
      if @is_closed or @moves_seen < @move_count { return false }
      @is_closed = true
    }
    :look => (@moves_seen, @points_seen) = (@move_count, copy @points)
    :restart => {}
  }

  if @points != before { @move_count += 1 }
  true
}

fn Model.may_change(self, number: Int, is_by_author: Bool) -> Bool {
  is_by_author and @is_live(number) and @may_speak(@points[number - 1].author)
}

fn client_of(it: Committee, member: Member) -> TestClient {
  if member is :ann { copy it.ann } else { copy it.bo }
}

// Sends a step to the server. `model` is as it was before, and `screen` is what the chair last saw.
fn send(it: Committee, ids: [Text], model: Model, edit screen: Progress, step: Step) {
  match step {
    :post(author, targets) => _ = post(client_of(it, author), it.id, "No", targets.map(n => Int(n)))
    :attack(number, target, is_by_author) => client_of(it, model.caller(number, is_by_author))
      .send(Server.points.attack(it.id, number, target))
    :drop(number, target, is_by_author) => client_of(it, model.caller(number, is_by_author))
      .send(Server.points.drop_attack(it.id, number, target))
    :withdraw(number, is_by_author) =>
      client_of(it, model.caller(number, is_by_author)).send(Server.points.withdraw(it.id, number))
    :accept(number, is_by_author, is_from_old_screen) => {
      shown = model.shown_rebuttals(number, is_from_old_screen)
      accept(client_of(it, model.caller(number, is_by_author)), it.id, number, shown)
    }
    :contest(number, reason, is_by_author) =>
      contest(client_of(it, model.caller(number, is_by_author)), it.id, number, reason.line)
    :change_seat(member) if model.seated.has(member) =>
      it.chair.send(Server.chair.unseat(it.id, ids[Int(member.colleague())]))
    :change_seat(member) => it.chair.send(Server.chair.seat(it.id, ids[Int(member.colleague())]))
    :set_stand_in(covered, stand_in) => {
      was = model.stand_ins.get(covered).map(other => copy ids[Int(other)])
      change = Edit<Text?>.of(was, stand_in.map(other => copy ids[Int(other)]))
      _ = it.chair.send(Server.chair.set_stand_in(it.id, ids[Int(covered)], change))
    }
    :look => screen = it.debate().progress
    :close => it.chair.send(Server.chair.close(Seen.of(screen), ""))
    :restart => {
      kill()
      start([])
    }
  }
}

// What the page would have said that `move` was going to change.
fn preview(before: Argument, move: history.Move) -> List<history.Effect> {
  if move.action is :posted(targets) { return history.effects_of_posting(before, targets) }
  history.effects_of(before, move.number, move.action)
}

fn expect_as_in_model(it: Committee, ids: [Text], model: Model, debate: Debate) {
  shown = debate.argument.points[1..].map(point => ModelPoint {
    author: Member.from_name(point.author.name.lower_ascii()) else panic("only Ann and Bo post"),
    targets: point.targets,
    is_withdrawn: point.is_withdrawn,
    reply: point.reply,
  })

  expect shown == model.points and debate.moves.size == model.move_count
  expect (debate.closing is not none) == model.is_closed
  agenda = debate.agenda()
  expect (agenda.settled, agenda.contested, agenda.awaiting) == model.sort_objections()
  for covered in Colleague.all {
    expect debate.stand_ins.get(ids[Int(covered)])
      == model.stand_ins.get(covered).map(other => copy ids[Int(other)])
  }

  for member in Member.all {
    if model.seated.has(member) {
      own = client_of(it, member).send(Server.debates.get(it.id))
      expect own.argument == debate.argument and own.may_post == model.may_speak(member)
      summaries = client_of(it, member).send(Server.debates.list())
      expect summaries.first_where(summary => summary.id == it.id)?.setback_count
        == model.to_answer(member)
      expect own.setback_count() == model.to_answer(member)
    } else {
      expect client_of(it, member).send(Server.debates.get(it.id)) fails e and e.kind is :not_found
    }
  }
}

// So that the generated steps have something to work on.
const opening: List<Step> = [:post(:ann, [0]), :post(:bo, [1]), :post(:ann, [0, 2])]

// After those, #1 falls to #2 and #4, and #3 to #4.
const replying: List<Step> = [
  :post(:bo, [1, 3]),
  :look,
  :accept(1, true, true),
  :contest(3, :unsigned, true),
]

// Bo stands in for Ann, but not for the chair, whom she stands in for.
const covering: List<Step> = [:set_stand_in(:ann, :bo), :set_stand_in(:chair, :ann)]

test "the server agrees with a plain model, and so do its previews and replays" (
  steps: Steps,
  has_replies: Bool,
  has_cover: Bool,
) {
  set_time_limit(5m)
  play(() => {
    it = Committee()
    first = it.debate()
    ids = first.seats.map(seat => copy seat.id)

    // Another debate's rows are beside this one's, and have the same numbers.
    other_id = open_debate(it.chair, ids[1..], title: "Ferry")
    for target in 0..4 { _ = post(it.bo, other_id, "Elsewhere", [target]) }
    other = it.chair.send(Server.debates.get(other_id))

    var model = Model {}
    var screen = copy first.progress
    var states: List<Argument> = [copy first.argument]

    first_steps = opening + replying.filter(_ => has_replies) + covering.filter(_ => has_cover)

    // The last restart shows that the server takes what it has saved.
    for step in first_steps + steps + [:restart] {
      var is_accepted = true
      send(it, ids, model, edit screen, step) catch e {
        expect e.kind is :invalid | :forbidden | :not_found
        is_accepted = false
      }

      expect is_accepted == model.take_step(step)
      debate = it.debate()
      expect_as_in_model(it, ids, model, debate)
      if debate.moves.get(states.size - 1) is some(move) {
        before = states[states.size - 1]
        expect preview(before, move) == history.effects(before, debate.argument)
        if move.action is :replied(_) { expect debate.argument.statuses == before.statuses }
        states.push(debate.argument)
      }
    }

    last = it.debate()
    for count, state in states {
      expect history.replay(last.argument.points, last.moves[..count]) == state
    }

    expect it.chair.send(Server.debates.get(other_id)) == other
  })
}
