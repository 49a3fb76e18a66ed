import tasks
import server/scenarios { TestClient, anonymous, kill, start, wait }
import ../share/debate { Debate }
import ../share/point { Wording }
import ./account { signed_in }
import ./debates
import ./helpers/committee { Committee, march, open_debate, post, proposal_for }
import ./helpers/samples { two_objections }
import ./main { play }
import ./people { id_of, invited }
import ./points

with scenarios

fn titles(reader: TestClient) -> List<Text> {
  reader.send(Server.debates.list()).map(summary => copy summary.title)
}

test "a chair sees every debate, and a member only those that they have a seat in" {
  play(() => {
    ((ann, ann_id), (bo, _), (deputy, _)) = (invited("ann"), invited("bo"), invited("cy", :chair))
    _ = open_debate(signed_in("admin"), [ann_id], title: "Cold store")
    _ = open_debate(signed_in("admin"), [], title: "Ferry")
    expect titles(ann) == ["Cold store"] and titles(bo).is_empty()
    expect titles(deputy) == ["Ferry", "Cold store"]
    expect anonymous().send(Server.debates.list()) fails e and e.kind is :signed_out
  })
}

test "a member can't open a debate" {
  play(() => {
    expect open_debate(invited("ann").0, []) fails e and e.kind is :forbidden
  })
}

test "a debate can't be opened for a day that has passed, or seat someone who doesn't exist" {
  play(() => {
    admin = signed_in("admin")
    wait(24h * 2 + 4h)
    expect admin.send(Server.chair.open(proposal_for("Late"), march(2), [])) fails e
      and e.message == "That day has already passed."
    _ = admin.send(Server.chair.open(proposal_for("Today"), march(3), []))
    expect open_debate(admin, ["nobody"]) fails e and e.message.contains("no longer has an account")
  })
}

test "a member can't close a debate, change its seats or move its meeting" {
  play(() => {
    it = Committee()
    before = it.debate()
    bo_id = before.seats[2].id
    for call in [
      Server.chair.close(Seen.of(before.progress), ""),
      Server.chair.seat(it.id, bo_id),
      Server.chair.unseat(it.id, bo_id),
    ] {
      expect it.ann.send(call) fails e and e.kind is :forbidden
    }

    moving = Server.chair.move_meeting(it.id, Edit.of(march(10), march(11)))
    expect it.ann.send(moving) fails e and e.kind is :forbidden
    expect it.debate() == before
  })
}

test "someone who loses their seat is shut out, and their points stay" {
  play(() => {
    it = Committee()
    _ = post(it.ann, it.id, "Cash flow is thin", [0])
    ann_id = it.debate().seats[1].id
    it.chair.send(Server.chair.unseat(it.id, ann_id))
    expect it.ann.send(Server.points.withdraw(it.id, 1)) fails e and e.kind is :not_found
    expect titles(it.ann).is_empty() and it.letters() == "ds"

    for _ in 0..2 { it.chair.send(Server.chair.seat(it.id, ann_id)) }
    it.ann.send(Server.points.withdraw(it.id, 1))
    expect it.debate().seats.size == 4 and it.letters() == "sw"
  })
}

test "nothing changes after a debate is closed, even after a restart" {
  play(() => {
    it = Committee()
    _ = post(it.ann, it.id, "Cash flow is thin", [0])
    _ = post(it.bo, it.id, "A new contract covers it", [1])
    it.close("Thank you all.")
    closed = it.debate()
    kill()
    start([])

    reason: Str = "The chair has closed this debate, so nothing in it can change."
    for (caller, call) in [
      (copy it.ann, Server.points.attack(it.id, 1, 2)),
      (copy it.bo, Server.points.drop_attack(it.id, 2, 1)),
      (copy it.bo, Server.points.withdraw(it.id, 2)),
      (copy it.chair, Server.chair.seat(it.id, invited("Di").1)),
      (copy it.chair, Server.chair.unseat(it.id, closed.seats[1].id)),
      (copy it.chair, Server.chair.close(Seen.of(closed.progress), "Again")),
    ] {
      expect caller.send(call) fails e and e.message == reason
    }

    expect post(it.ann, it.id, "One more thing", [2]) fails e and e.message == reason
    moving = Server.chair.move_meeting(it.id, Edit.of(march(10), march(11)))
    expect it.chair.send(moving) fails e and e.message == reason
    expect it.debate() == closed and closed.closing?.remarks == "Thank you all."
    expect not closed.may_post and not closed.may_chair
  })
}

test "when a post races the closing, exactly one of them goes through" {
  play(() => {
    it = Committee()
    closing = Server.chair.close(Seen.of(it.debate().progress), "")
    closer = each(0, 1)  // Either may be the first to start.
    simulate(only: [], () => {
      posting = Server.points.post(it.id, Wording { headline: "Wait", detail: "" }, [0])
      statuses = tasks.map_index(2, i => {
        if i == closer {
          it.chair.post_call(closing).status()
        } else {
          it.ann.post_call(posting).status()
        }
      })

      expect statuses.count(status => status < 300) == 1
      expect it.letters() == (if it.debate().closing is none { "ds" } else { "s" })
    })
  })
}

test "a debate isn't closed over a move that the chair hasn't seen" {
  play(() => {
    it = Committee()
    seen = Seen.of(it.debate().progress)
    _ = post(it.ann, it.id, "Cash flow is thin", [0])
    expect it.chair.send(Server.chair.close(seen, "")) fails e
      and e.message.contains("just made a move")
    it.close()
  })
}

test "an attack, a dropped attack or a withdrawal that the chair hasn't seen stops the closing too" {
  play(() => {
    it = Committee()
    _ = post(it.ann, it.id, "Cash flow is thin", [])
    for move in [
      Server.points.attack(it.id, 1, 0),
      Server.points.drop_attack(it.id, 1, 0),
      Server.points.withdraw(it.id, 1),
    ] {
      seen = Seen.of(it.debate().progress)
      it.ann.send(move)
      expect it.chair.send(Server.chair.close(seen, "")) fails e
        and e.message.contains("just made a move")
    }
  })
}

test "a meeting isn't moved from a screen that shows an old day" {
  play(() => {
    it = Committee()
    _ = it.chair.send(Server.chair.move_meeting(it.id, Edit.of(march(10), march(11))))
    stale = Server.chair.move_meeting(it.id, Edit.of(march(10), march(12)))
    expect it.chair.send(stale) fails _
    expect it.debate().meeting == march(11)
  })
}

test "a day has only passed once it's noon in UTC on the next" {
  noon = time.parse("2027-03-02T12:00:00Z") else panic("that's a time")
  expect check_still_to_come(march(1), noon - 1ms) succeeds
  expect check_still_to_come(march(1), noon) fails e and e.message == "That day has already passed."
}

test "the proposal is shown as the chair put it, under their name and with its time" {
  play(() => {
    earliest = Clock.now()
    shown = Committee().debate().argument.points[0]
    proposal = proposal_for("Cold store")
    expect shown.wording == Wording { headline: proposal.terms, detail: proposal.summary }
    expect shown.author.name == "Mei" and earliest <= shown.posted_at <= Clock.now()
  })
}

test "a committee that's far behind UTC can still meet today" {
  play(() => {
    admin = signed_in("admin")
    _ = admin.send(Server.chair.open(proposal_for("Today"), february_28(), []))
    expect titles(admin) == ["Today"]
  })
}

// Scenes start at 09:00 UTC on March 1, when it's still the day before in Hawaii.
fn february_28() -> time.Date { march(1).plus_days(-1) else panic("that's a date") }

test "a deputy can close a debate, and it's their name that goes on the record" {
  play(() => {
    it = Committee()
    invited("Di", :chair).0.send(Server.chair.close(Seen.of(it.debate().progress), ""))
    expect it.debate().closing?.by.name == "Di"
  })
}

test "someone whose account is disabled isn't offered a seat, though a call can give them one" {
  play(() => {
    (admin, _, (_, bo_id)) = (signed_in("admin"), invited("ann"), invited("bo"))
    admin.send(Server.people.set_disabled(bo_id, true))
    expect admin.send(Server.chair.roster()).others.map(other => copy other.name) == ["ann"]

    id = open_debate(admin, [])
    admin.send(Server.chair.seat(id, bo_id))
    expect admin.send(Server.debates.get(id)).has_seat(bo_id)
  })
}

test "an admin can run a debate as its chair does" {
  play(() => {
    it = Committee { ..Committee(), chair: signed_in("admin") }
    it.chair.send(Server.chair.unseat(it.id, id_of(it.chair, "Cy")))
    it.chair.send(Server.chair.seat(it.id, id_of(it.chair, "Admin")))
    it.set_stand_in("Ann", "Admin")
    _ = it.chair.send(Server.chair.move_meeting(it.id, Edit.of(march(10), march(11))))
    expect post(it.chair, it.id, "Cash flow is thin", [0]) == 1 and it.debate().may_chair
    it.close()

    debate = it.debate()
    expect debate.seats.map(seat => copy seat.name) == ["Mei", "Ann", "Bo", "Admin"]
    expect debate.covered().map(seat => copy seat.name) == ["Ann"]
    expect debate.meeting == march(11) and debate.closing?.by.name == "Admin"
  })
}

// ## Stand-ins

// From a screen that shows no stand-in.
fn name_stand_in(by: TestClient, debate_id: Str, covered: Str, stand_in: Text) {
  _ = by.send(Server.chair.set_stand_in(debate_id, covered, Edit<Text?>.of(none, stand_in)))
}

test "a chair names, replaces and removes stand-ins, and nothing else in the debate changes" {
  play(() => {
    it = two_objections()
    before = it.debate()
    it.set_stand_in("Ann", "Cy")
    it.set_stand_in("Bo", "Cy")
    it.set_stand_in("Cy", "Ann")
    kill()
    start([])
    expect it.pairs() == ["Ann for Cy", "Cy for Ann", "Cy for Bo"]
    expect Debate { ..it.debate(), stand_ins: Map() } == before

    it.set_stand_in("Ann", "Mei")
    for _ in 0..2 { it.set_stand_in("Cy", none) }
    expect it.pairs() == ["Cy for Bo", "Mei for Ann"]
    expect Debate { ..it.debate(), stand_ins: Map() } == before
  })
}

test "only a chair names a stand-in, who is another person, and both need seats in that debate" {
  play(() => {
    it = two_objections()
    (ann, cy, di) = (id_of(it.chair, "Ann"), id_of(it.chair, "Cy"), invited("Di").1)
    _ = open_debate(it.chair, [di, copy ann], title: "Ferry")
    before = it.debate()
    for stand_in in [copy ann, copy di, "nobody", ""] {
      expect name_stand_in(it.chair, it.id, ann, stand_in) fails e
        and e.message == "A stand-in has to be another person who has a seat in this debate."
    }

    expect name_stand_in(it.chair, it.id, di, cy) fails e
      and e.message == "Only someone who has a seat in this debate can have a stand-in."
    expect name_stand_in(it.ann, it.id, ann, cy) fails e and e.kind is :forbidden
    expect it.debate() == before

    // A chair needs no seat for this.
    name_stand_in(invited("Eve", :chair).0, it.id, ann, cy)
    removal = Server.chair.set_stand_in(it.id, ann, Edit<Text?>.of(cy, none))
    expect it.ann.send(removal) fails e and e.kind is :forbidden
    expect it.pairs() == ["Cy for Ann"]
  })
}

test "a stand-in isn't replaced or removed from a screen that shows an old one" {
  play(() => {
    it = two_objections()
    it.set_stand_in("Ann", "Bo")
    for wanted in [some(id_of(it.chair, "Mei")), none] {
      stale = Edit<Text?>.of(id_of(it.chair, "Cy"), wanted)
      expect it.chair.send(Server.chair.set_stand_in(it.id, id_of(it.chair, "Ann"), stale)) fails e
        and e.message.contains("changed since you saw it")
    }

    expect it.pairs() == ["Bo for Ann"]
  })
}

test "cover ends with either seat, a new seat doesn't bring it back, and other cover stays" {
  play(() => {
    it = two_objections()
    it.set_stand_in("Ann", "Cy")
    it.set_stand_in("Bo", "Mei")
    leaver = id_of(it.chair, each("Ann", "Cy"))
    it.chair.send(Server.chair.unseat(it.id, leaver))
    expect it.pairs() == ["Mei for Bo"]
    it.chair.send(Server.chair.seat(it.id, leaver))
    expect it.pairs() == ["Mei for Bo"]
  })
}

test "deleting an invitation ends its cover both ways, and disabling an account doesn't" {
  play(() => {
    it = two_objections()
    it.chair.send(Server.people.invite("Di", "di@example.com", :member))
    it.chair.send(Server.chair.seat(it.id, id_of(it.chair, "Di")))
    it.set_stand_in("Ann", "Di")
    it.set_stand_in("Di", "Cy")
    it.set_stand_in("Bo", "Cy")
    it.chair.send(Server.people.withdraw(id_of(it.chair, "Di")))
    it.chair.send(Server.people.set_disabled(id_of(it.chair, "Bo"), true))
    expect it.pairs() == ["Cy for Bo"]
  })
}

test "a closed debate keeps its stand-ins, and they can't be changed" {
  play(() => {
    it = two_objections()
    it.set_stand_in("Ann", "Cy")
    it.close()
    expect it.set_stand_in("Ann", each<Text?>("Bo", none)) fails e
      and e.message == "The chair has closed this debate, so nothing in it can change."
    expect it.pairs() == ["Cy for Ann"]
  })
}

test "when two namings race an unseating, only a seated stand-in is left" {
  play(() => {
    it = two_objections()
    (ann, cy) = (id_of(it.chair, "Ann"), id_of(it.chair, "Cy"))
    choices = [id_of(it.chair, "Bo"), copy cy]
    simulate(only: [], () => {
      are_saved = tasks.map_index(3, i => {
        reply = if choices.get(i) is some(choice) {
          it.chair.post_call(Server.chair.set_stand_in(it.id, ann, Edit<Text?>.of(none, choice)))
        } else {
          it.chair.post_call(Server.chair.unseat(it.id, cy))
        }

        reply.status() < 300
      })

      expect are_saved[2] and (are_saved[0] or are_saved[1])
      expect it.pairs() == if are_saved[0] { ["Bo for Ann"] } else { [] }
    })
  })
}
