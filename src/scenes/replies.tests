// Which replies the server takes, and what it keeps of them.
import calls { Seen }
import tasks
import server/scenarios { kill, start }
import ../../share/debate
import ../../share/history
import ../chair
import ../helpers/committee { accept, contest, post }
import ../helpers/samples { accept_one_and_contest_two, two_objections }
import ../main { play }
import ../people { id_of }
import ../points

with scenarios

test "each reply is a move that changes no label, and a repeat is none" {
  play(() => {
    it = two_objections()
    expect it.letters() == "sdds" and it.states() == (:awaiting, :awaiting)
    accept_one_and_contest_two(it)
    expect it.letters() == "sdds" and it.states() == (:settled, :contested)
    debate = it.debate()
    expect debate.moves[3..].map(move => (move.number, copy move.action))
      == [(1, :replied(:accepted([3]))), (2, :replied(:contested("The contract isn't signed")))]
    expect history.replay(debate.argument.points, debate.moves) == debate.argument

    accept_one_and_contest_two(it)
    kill()
    start([])
    expect it.debate() == debate
  })
}

test "the latest reply replaces any earlier one" {
  play(() => {
    it = two_objections()
    accept_one_and_contest_two(it)
    contest(it.ann, it.id, 1, "On second thoughts")
    contest(it.ann, it.id, 1, "On third thoughts")
    accept(it.ann, it.id, 2, [3])
    expect it.states() == (:contested, :settled) and it.debate().moves.size == 8
    expect it.debate().argument.points[1].reply == :contested("On third thoughts")
  })
}

test "an objection that stands again takes no reply, and its old one counts once it falls" {
  play(() => {
    it = two_objections()
    accept_one_and_contest_two(it)
    _ = post(it.cy, it.id, "That contract was canceled", [3])
    expect it.states() == (none, none)
    for number in [1, 2] {
      reason = "#{number} isn't a defeated objection, so it takes no reply."
      expect accept(it.ann, it.id, number, each([3], [])) fails e and e.message == reason
      expect contest(it.ann, it.id, number, "The contract isn't signed") fails e
        and e.message == reason
    }

    _ = post(it.bo, it.id, "It was renewed", [4])
    expect it.states() == (:settled, :contested) and it.debate().moves.size == 7
  })
}

test "an acceptance has to name just the rebuttals that stand, and lapses if one is withdrawn" {
  play(() => {
    it = two_objections()
    _ = post(it.cy, it.id, "The parent will lend", [1])
    wrong: List<List<Int>> = [[3], [4], [], [2, 3, 4]]
    for rebuttals in wrong {
      expect accept(it.ann, it.id, 1, rebuttals) fails e and e.message.contains("have changed")
    }

    expect it.debate().moves.size == 4
    accept(it.ann, it.id, 1, [3, 4])
    expect it.states().0 == :settled
    it.cy.send(Server.points.withdraw(it.id, 4))
    expect it.states().0 == :awaiting
  })
}

test "only an objection's author replies, with a reason that's one line" {
  play(() => {
    it = two_objections()
    before = it.debate()
    for (caller, number) in [(copy it.bo, 1), (copy it.chair, 1), (copy it.chair, 0)] {
      expect accept(caller, it.id, number, [3]) fails e and e.kind is :forbidden
      expect contest(caller, it.id, number, "No") fails e and e.kind is :forbidden
    }

    for number in [-1, 4] {
      expect contest(it.ann, it.id, number, "No") fails e and e.kind is :not_found
    }

    for reason in ["", " ", "x".repeat(141)] {
      body = "\{\"debate_id\": \"{it.id}\", \"number\": 1, \"reason\": \"{reason}\"}"
      expect it.ann.post("/_calls/points/contest", body).contains("up to 140 characters")
    }

    expect it.debate() == before

    _ = post(it.cy, it.id, "That contract was canceled", [3])
    expect accept(it.bo, it.id, 3, [4]) fails e and e.message.contains("isn't a defeated objection")
    expect contest(it.bo, it.id, 3, "No") fails e and e.message.contains("takes no reply")
    expect it.debate().moves.size == 4
  })
}

test "an author who's unseated is refused as if there were no debate, and their replies stay" {
  play(() => {
    it = two_objections()
    accept(it.ann, it.id, 1, [3])
    it.chair.send(Server.chair.unseat(it.id, id_of(it.chair, "Ann")))
    for id in [copy it.id, "no-such-id"] {
      reason: Str = "That debate doesn't exist, or you don't have a seat in it."
      expect accept(it.ann, id, 2, [3]) fails e and e.kind is :not_found and e.message == reason
      expect contest(it.ann, id, 2, "No") fails e and e.kind is :not_found and e.message == reason
    }

    expect it.states() == (:settled, :awaiting) and it.debate().moves.size == 4
  })
}

test "when an acceptance races a new rebuttal and the closing, each is judged on what came before" {
  play(() => {
    it = two_objections()
    closing = Server.chair.close(Seen.of(it.debate().progress), "")
    simulate(only: [], () => {
      went_through = tasks.map_index(3, i => {
        match i {
          0 => accept(it.ann, it.id, 1, [3])
          1 => _ = post(it.cy, it.id, "The parent will lend", [1])
          else => it.chair.send(closing)
        } catch _ {
          return false
        }

        true
      })

      later = it.debate().moves[3..].map(move => move.number)
      match went_through {
        [true, true, false] => expect later == [1, 4]
        [false, true, false] => expect later == [4]
        else => expect went_through == [false, false, true] and later == []
      }
    })
  })
}
