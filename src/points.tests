import tasks
import server/scenarios { kill, start }
import ../share/history
import ../share/point { Wording }
import ./chair
import ./debates
import ./helpers/committee { Committee, accept, contest, open_debate, post }
import ./helpers/samples { accept_one_and_contest_two, two_objections }
import ./main { play }
import ./people { id_of, invited }

with scenarios

test "labels and the history follow each post, attack and withdrawal" {
  play(() => {
    it = Committee()
    expect post(it.ann, it.id, "Cash flow is thin", [0]) == 1 and it.letters() == "ds"
    expect post(it.bo, it.id, "A new contract covers it", [1]) == 2 and it.letters() == "sds"
    it.ann.send(Server.points.attack(it.id, 1, 2))
    expect it.letters() == "uuu"
    it.bo.send(Server.points.drop_attack(it.id, 2, 1))
    expect it.letters() == "dsd"
    it.ann.send(Server.points.withdraw(it.id, 1))
    expect it.letters() == "sws"

    debate = it.debate()
    expect debate.moves.map(move => (move.number, copy move.action))
      == [(1, :posted([0])), (2, :posted([1])), (1, :attacked(2)), (2, :dropped(1)), (1, :withdrew)]
    expect history.replay(debate.argument.points, debate.moves) == debate.argument
  })
}

test "nobody but its author can withdraw a point or change its attacks, not even the chair" {
  play(() => {
    it = Committee()
    _ = post(it.ann, it.id, "Cash flow is thin", [0])
    _ = post(it.bo, it.id, "So is the margin", [0])
    before = it.debate()
    for other in [copy it.bo, copy it.chair] {
      for call in [
        Server.points.withdraw(it.id, 1),
        Server.points.attack(it.id, 1, 2),
        Server.points.drop_attack(it.id, 1, 0),
      ] {
        expect other.send(call) fails e
          and e.message == "Only Ann, who posted #1, can change or withdraw it."
      }
    }

    expect it.chair.send(Server.points.withdraw(it.id, 0)) fails e and e.kind is :forbidden
    expect it.debate() == before
  })
}

test "a stranger can't tell that a debate exists, and a chair needs a seat to post" {
  play(() => {
    (it, (stranger, _), (deputy, _)) = (Committee(), invited("Di"), invited("Eve", :chair))
    for id in [copy it.id, "no-such-id"] {
      expect stranger.send(Server.debates.get(id)) fails e and e.kind is :not_found
      expect post(stranger, id, "Hello", []) fails e and e.kind is :not_found
      expect stranger.send(Server.points.withdraw(id, 1)) fails e and e.kind is :not_found
    }

    expect not deputy.send(Server.debates.get(it.id)).may_post
    expect post(deputy, it.id, "Hello", []) fails e and e.message.contains("You need a seat")
  })
}

test "an attack that makes no sense is refused, with the reason" {
  play(() => {
    it = Committee()
    _ = post(it.ann, it.id, "Cash flow is thin", [0])
    _ = post(it.bo, it.id, "Never mind", [])
    it.bo.send(Server.points.withdraw(it.id, 2))
    attack = Server.points.attack(it.id, 1, 1)
    expect it.ann.send(attack) fails e and e.message == "A point can't attack itself."
    expect post(it.ann, it.id, "No", [2]) fails e and e.message.contains("#2 has been withdrawn")
    expect post(it.ann, it.id, "No", [9]) fails e and e.message == "There's no point #9."
    expect post(it.ann, it.id, "No", [1, 1]) fails e and e.message == "Name each point only once."
    expect it.bo.send(Server.points.attack(it.id, 2, 1)) fails e
      and e.message == "You've already withdrawn #2."
    expect post(it.chair, open_debate(it.chair, []), "Wrong debate", [0, 2]) fails e
      and e.message == "There's no point #2."
  })
}

test "a debate has room for 300 points, and a point for 12 attacks" {
  set_time_limit(120s)
  play(() => {
    it = Committee()
    for number in 1..=299 { _ = post(it.ann, it.id, "No", [number - 1]) }
    expect post(it.bo, it.id, "No", List.filled_by(13, i => i)) fails e
      and e.message == "A point can attack up to 12 others."
    expect post(it.bo, it.id, "No", List.filled_by(12, i => i)) == 300
    expect it.bo.send(Server.points.attack(it.id, 300, 12)) fails e
      and e.message.contains("up to 12")
    expect post(it.bo, it.id, "No", []) fails e and e.message == "A debate has room for 300 points."

    // Replies use none of them.
    accept(it.ann, it.id, 1, [300])
    expect it.debate().moves.size == 301
  })
}

test "people who post at the same time each get a number of their own" {
  play(() => {
    it = Committee()
    people = [copy it.ann, copy it.bo, copy it.chair]
    numbers = tasks.map_index(6, i => post(people[i % 3], it.id, "Objection {i}", [0]))
    expect numbers.sorted() == [1, 2, 3, 4, 5, 6] and it.letters() == "dssssss"
  })
}

test "a point is posted once, even if it's sent again after the server is killed" {
  play(() => {
    it = Committee()
    same_call = it.ann.with_header("idempotency-key", "first-point")
    expect post(same_call, it.id, "Cash flow is thin", [0]) == 1
    kill()
    start([])
    expect post(same_call, it.id, "Cash flow is thin", [0]) == 1 and it.letters() == "ds"
  })
}

test "a point and its place in the history are saved together, even if the server or disk fails" {
  play(() => {
    it = Committee()
    same_call = it.ann.with_header("idempotency-key", "first-point")
    posting = Server.points.post(it.id, Wording { headline: "Cash flow is thin", detail: "" }, [0])
    _ = simulate(() => same_call.post_call(posting))
    expect same_call.send(posting) == 1 and it.letters() == "ds" and it.debate().moves.size == 1
  })
}

// ## Replies

test "each reply is a move that changes no label, and a repeat is none" {
  play(() => {
    it = two_objections()
    expect it.letters() == "sdds" and it.states() == (:awaiting, :awaiting)
    accept_one_and_contest_two(it)
    expect it.letters() == "sdds" and it.states() == (:settled, :contested)
    debate = it.debate()
    expect debate.moves[3..].map(move => (move.number, copy move.action))
      == [(1, :replied(:accepted([3]))), (2, :replied(:contested("The contract isn't signed")))]
    expect history.replay(debate.argument.points, debate.moves) == debate.argument

    accept_one_and_contest_two(it)
    kill()
    start([])
    expect it.debate() == debate
  })
}

test "the latest reply replaces any earlier one" {
  play(() => {
    it = two_objections()
    accept_one_and_contest_two(it)
    contest(it.ann, it.id, 1, "On second thoughts")
    contest(it.ann, it.id, 1, "On third thoughts")
    accept(it.ann, it.id, 2, [3])
    expect it.states() == (:contested, :settled) and it.debate().moves.size == 8
    expect it.debate().argument.points[1].reply == :contested("On third thoughts")
  })
}

test "an objection that stands again takes no reply, and its old one counts once it falls" {
  play(() => {
    it = two_objections()
    accept_one_and_contest_two(it)
    _ = post(it.cy, it.id, "That contract was canceled", [3])
    expect it.states() == (none, none)
    for number in [1, 2] {
      reason = "#{number} isn't a defeated objection, so it takes no reply."
      expect accept(it.ann, it.id, number, each([3], [])) fails e and e.message == reason
      expect contest(it.ann, it.id, number, "The contract isn't signed") fails e
        and e.message == reason
    }

    _ = post(it.bo, it.id, "It was renewed", [4])
    expect it.states() == (:settled, :contested) and it.debate().moves.size == 7
  })
}

test "an acceptance has to name just the rebuttals that stand, and lapses if one is withdrawn" {
  play(() => {
    it = two_objections()
    _ = post(it.cy, it.id, "The parent will lend", [1])
    wrong: List<List<Int>> = [[3], [4], [], [2, 3, 4]]
    for rebuttals in wrong {
      expect accept(it.ann, it.id, 1, rebuttals) fails e and e.message.contains("have changed")
    }

    expect it.debate().moves.size == 4
    accept(it.ann, it.id, 1, [3, 4])
    expect it.states().0 == :settled
    it.cy.send(Server.points.withdraw(it.id, 4))
    expect it.states().0 == :awaiting
  })
}

test "only an objection's author replies, with a reason that's one line" {
  play(() => {
    it = two_objections()
    before = it.debate()
    for (caller, number) in [(copy it.bo, 1), (copy it.chair, 1), (copy it.chair, 0)] {
      expect accept(caller, it.id, number, [3]) fails e and e.kind is :forbidden
      expect contest(caller, it.id, number, "No") fails e and e.kind is :forbidden
    }

    for number in [-1, 4] {
      expect contest(it.ann, it.id, number, "No") fails e and e.kind is :not_found
    }

    for reason in ["", " ", "x".repeat(141)] {
      body = "\{\"debate_id\": \"{it.id}\", \"number\": 1, \"reason\": \"{reason}\"}"
      expect it.ann.post("/_calls/points/contest", body).contains("up to 140 characters")
    }

    expect it.debate() == before

    _ = post(it.cy, it.id, "That contract was canceled", [3])
    expect accept(it.bo, it.id, 3, [4]) fails e and e.message.contains("isn't a defeated objection")
    expect contest(it.bo, it.id, 3, "No") fails e and e.message.contains("takes no reply")
    expect it.debate().moves.size == 4
  })
}

test "an author who's unseated is refused as if there were no debate, and their replies stay" {
  play(() => {
    it = two_objections()
    accept(it.ann, it.id, 1, [3])
    it.chair.send(Server.chair.unseat(it.id, id_of(it.chair, "Ann")))
    for id in [copy it.id, "no-such-id"] {
      reason: Str = "That debate doesn't exist, or you don't have a seat in it."
      expect accept(it.ann, id, 2, [3]) fails e and e.kind is :not_found and e.message == reason
      expect contest(it.ann, id, 2, "No") fails e and e.kind is :not_found and e.message == reason
    }

    expect it.states() == (:settled, :awaiting) and it.debate().moves.size == 4
  })
}

test "when an acceptance races a new rebuttal and the closing, each is judged on what came before" {
  play(() => {
    it = two_objections()
    closing = Server.chair.close(Seen.of(it.debate().progress), "")
    simulate(only: [], () => {
      went_through = tasks.map_index(3, i => {
        match i {
          0 => accept(it.ann, it.id, 1, [3])
          1 => _ = post(it.cy, it.id, "The parent will lend", [1])
          else => it.chair.send(closing)
        } catch _ {
          return false
        }

        true
      })

      later = it.debate().moves[3..].map(move => move.number)
      match went_through {
        [true, true, false] => expect later == [1, 4]
        [false, true, false] => expect later == [4]
        else => expect went_through == [false, false, true] and later == []
      }
    })
  })
}
