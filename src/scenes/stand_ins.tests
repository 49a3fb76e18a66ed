// Naming stand-ins, and what ends their cover, through the server's calls.
import calls { Edit }
import tasks
import server/scenarios { TestClient, kill, start }
import ../../share/debate { Debate }
import ../chair
import ../helpers/committee { open_debate }
import ../helpers/samples { two_objections }
import ../main { play }
import ../people { id_of, invited }

with scenarios

// From a screen that shows no stand-in.
fn name(by: TestClient, debate_id: Str, covered: Str, stand_in: Text) {
  _ = by.send(Server.chair.set_stand_in(debate_id, covered, Edit<Text?>.of(none, stand_in)))
}

test "a chair names, replaces and removes stand-ins, and nothing else in the debate changes" {
  play(() => {
    it = two_objections()
    before = it.debate()
    it.set_stand_in("Ann", "Cy")
    it.set_stand_in("Bo", "Cy")
    it.set_stand_in("Cy", "Ann")
    kill()
    start([])
    expect it.pairs() == ["Ann for Cy", "Cy for Ann", "Cy for Bo"]
    expect Debate { ..it.debate(), stand_ins: Map() } == before

    it.set_stand_in("Ann", "Mei")
    for _ in 0..2 { it.set_stand_in("Cy", none) }
    expect it.pairs() == ["Cy for Bo", "Mei for Ann"]
    expect Debate { ..it.debate(), stand_ins: Map() } == before
  })
}

test "only a chair names a stand-in, who is another person, and both need seats in that debate" {
  play(() => {
    it = two_objections()
    (ann, cy, di) = (id_of(it.chair, "Ann"), id_of(it.chair, "Cy"), invited("Di").1)
    _ = open_debate(it.chair, [di, copy ann], title: "Ferry")
    before = it.debate()
    for stand_in in [copy ann, copy di, "nobody", ""] {
      expect name(it.chair, it.id, ann, stand_in) fails e
        and e.message == "A stand-in has to be another person who has a seat in this debate."
    }

    expect name(it.chair, it.id, di, cy) fails e
      and e.message == "Only someone who has a seat in this debate can have a stand-in."
    expect name(it.ann, it.id, ann, cy) fails e and e.kind is :forbidden
    expect it.debate() == before

    // A chair needs no seat for this.
    name(invited("Eve", :chair).0, it.id, ann, cy)
    removal = Server.chair.set_stand_in(it.id, ann, Edit<Text?>.of(cy, none))
    expect it.ann.send(removal) fails e and e.kind is :forbidden
    expect it.pairs() == ["Cy for Ann"]
  })
}

test "a stand-in isn't replaced or removed from a screen that shows an old one" {
  play(() => {
    it = two_objections()
    it.set_stand_in("Ann", "Bo")
    for wanted in [some(id_of(it.chair, "Mei")), none] {
      stale = Edit<Text?>.of(id_of(it.chair, "Cy"), wanted)
      expect it.chair.send(Server.chair.set_stand_in(it.id, id_of(it.chair, "Ann"), stale)) fails e
        and e.message.contains("changed since you saw it")
    }

    expect it.pairs() == ["Bo for Ann"]
  })
}

test "cover ends with either seat, a new seat doesn't bring it back, and other cover stays" {
  play(() => {
    it = two_objections()
    it.set_stand_in("Ann", "Cy")
    it.set_stand_in("Bo", "Mei")
    leaver = id_of(it.chair, each("Ann", "Cy"))
    it.chair.send(Server.chair.unseat(it.id, leaver))
    expect it.pairs() == ["Mei for Bo"]
    it.chair.send(Server.chair.seat(it.id, leaver))
    expect it.pairs() == ["Mei for Bo"]
  })
}

test "deleting an invitation ends its cover both ways, and disabling an account doesn't" {
  play(() => {
    it = two_objections()
    it.chair.send(Server.people.invite("Di", "di@example.com", :member))
    it.chair.send(Server.chair.seat(it.id, id_of(it.chair, "Di")))
    it.set_stand_in("Ann", "Di")
    it.set_stand_in("Di", "Cy")
    it.set_stand_in("Bo", "Cy")
    it.chair.send(Server.people.withdraw(id_of(it.chair, "Di")))
    it.chair.send(Server.people.set_disabled(id_of(it.chair, "Bo"), true))
    expect it.pairs() == ["Cy for Bo"]
  })
}

test "a closed debate keeps its stand-ins, and they can't be changed" {
  play(() => {
    it = two_objections()
    it.set_stand_in("Ann", "Cy")
    it.close()
    expect it.set_stand_in("Ann", each<Text?>("Bo", none)) fails e
      and e.message == "The chair has closed this debate, so nothing in it can change."
    expect it.pairs() == ["Cy for Ann"]
  })
}

test "when two namings race an unseating, only a seated stand-in is left" {
  play(() => {
    it = two_objections()
    (ann, cy) = (id_of(it.chair, "Ann"), id_of(it.chair, "Cy"))
    choices = [id_of(it.chair, "Bo"), copy cy]
    simulate(only: [], () => {
      are_saved = tasks.map_index(3, i => {
        reply = if choices.get(i) is some(choice) {
          it.chair.post_call(Server.chair.set_stand_in(it.id, ann, Edit<Text?>.of(none, choice)))
        } else {
          it.chair.post_call(Server.chair.unseat(it.id, cy))
        }

        reply.status() < 300
      })

      expect are_saved[2] and (are_saved[0] or are_saved[1])
      expect it.pairs() == if are_saved[0] { ["Bo for Ann"] } else { [] }
    })
  })
}
