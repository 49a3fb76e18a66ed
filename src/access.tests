import calls { Edit, Seen }
import server/access_test { Customer }
import server/request_search
import server/scenarios { anonymous }
import server/two_worlds
import ../share/point { Wording }
import ./account { signed_in }
import ./chair
import ./helpers/committee { Committee, accept, contest, march, open_debate, post, proposal_for }
import ./main { play }
import ./people { id_of, invited }
import ./points

// This fails if a user can see or change what's another's, or use what's only for staff. It finds
// each export by itself.
test "each route keeps users apart" with scenarios {
  set_time_limit(5m)
  access_test.run(play, set_up_users, [
    :shared("/_calls/account/join"),
    :shared("/_calls/reset/*"),
  ])
}

// This plays a scene twice, changing only a secret, and fails if any route then sends an outsider
// something different.
test "only a chair can tell what a member's email address is" with scenarios {
  set_time_limit(5m)
  two_worlds.run(play, worlds => {
    (admin, (bo, _)) = (signed_in("admin"), invited("bo"))
    _ = worlds.secretly_either(
      owner: admin,
      outsiders: [bo, anonymous()],
      () => admin.post_call(Server.people.invite("Ann", "ann@example.com", :member)),
      () => admin.post_call(Server.people.invite("Ann", "amy@example.com", :member)),
    )
  })
}

test "a member without a seat can't tell what's said in a debate, or that anything was"
    with scenarios {
  set_time_limit(5m)
  two_worlds.run(play, worlds => {
    (it, (outsider, _)) = (Committee(), invited("Di"))
    point = Wording { headline: "The founder is ill", detail: "" }
    _ = worlds.secretly(
      owner: it.ann,
      outsiders: [outsider, anonymous()],
      () => it.ann.post_call(Server.points.post(it.id, point, [0])),
    )
  })
}

test "a member without a seat can't tell why an objection is contested, or that it is"
    with scenarios {
  set_time_limit(5m)
  two_worlds.run(play, worlds => {
    (it, (outsider, _)) = (Committee(), invited("Di"))
    _ = post(it.ann, it.id, "Cash flow is thin", [0])
    _ = post(it.bo, it.id, "A new contract covers it", [1])
    _ = worlds.secretly(
      owner: it.ann,
      outsiders: [outsider, anonymous()],
      () => it.ann.post_call(Server.points.contest(it.id, 1, "The founder is ill")),
    )
  })
}

test "a member without a seat can't tell that a stand-in has been named" with scenarios {
  set_time_limit(5m)
  two_worlds.run(play, worlds => {
    (it, (outsider, _)) = (Committee(), invited("Di"))
    (ann_id, change) = (id_of(it.chair, "Ann"), Edit<Text?>.of(none, id_of(it.chair, "Bo")))
    _ = worlds.secretly(
      owner: it.chair,
      outsiders: [outsider, anonymous()],
      () => it.chair.post_call(Server.chair.set_stand_in(it.id, ann_id, change)),
    )

    // two_worlds can't make up this call's days by itself.
    _ = outsider.post_call(Server.chair.move_meeting(it.id, Edit.of(march(10), march(11))))
  })
}

test "a member without a seat can't tell that a debate has been opened" with scenarios {
  set_time_limit(5m)
  two_worlds.run(play, worlds => {
    (admin, (_, ann_id), (outsider, outsider_id)) =
      (signed_in("admin"), invited("ann"), invited("cy"))
    _ = open_debate(admin, [outsider_id], title: "Ferry")
    _ = worlds.secretly(
      owner: admin,
      outsiders: [outsider, anonymous()],
      () => admin.post_call(Server.chair.open(proposal_for("Cold store"), march(10), [ann_id])),
    )
  })
}

test "someone who has lost their seat can't tell that the debate has been closed" with scenarios {
  set_time_limit(5m)
  two_worlds.run(play, worlds => {
    it = Committee()
    _ = post(it.bo, it.id, "Cash flow is thin", [0])
    debate = it.debate()
    it.chair.send(Server.chair.unseat(it.id, debate.seats[2].id))
    _ = worlds.secretly(
      owner: it.chair,
      outsiders: [it.bo, anonymous()],
      () => it.chair.post_call(Server.chair.close(Seen.of(debate.progress), "We will decline")),
    )
  })
}

test "no request breaks a rule, or gets a server error" (seed: request_search.Seed) with scenarios {
  set_time_limit(5m)
  request_search.run(play, seed, set_up_users)
}

// List what a lower role may use after `except`, so that a route that's added later is refused too.
const only_for_admins = """
  /_calls/people/* except /_calls/people/list /_calls/people/invite /_calls/people/withdraw
  /_calls/people/set_disabled
  """

// This is called for each of two users, on one server. If the test can't make an export work, it
// prints a line to add here, and a release waits for that.
fn set_up_users(name: Str) -> Customer {
  ((user, user_id), signed_out, admin) =
    (invited(name), invited("old-{name}").0, signed_in("admin"))
  expect signed_out.post("/_calls/sign_out", "").status() == 204
  ((clerk, _), (leaver, leaver_id)) =
    (invited("clerk-{name}", :chair), invited("left-{name}", :chair))
  debate_id = open_debate(admin, [user_id], title: "A loan for {name}")
  admin.send(Server.chair.seat(debate_id, leaver_id))
  _ = admin.send(Server.chair.set_stand_in(debate_id, leaver_id, Edit<Text?>.of(none, user_id)))
  admin.send(Server.people.invite("Guest of {name}", "guest-{name}@example.com", :member))
  admin.send(Server.chair.seat(debate_id, id_of(admin, "guest-{name}")))
  admin.send(Server.people.invite("Stray", "stray-{name}@example.com", :member))
  admin.send(Server.people.withdraw(id_of(admin, "stray-{name}")))
  _ = post(user, debate_id, "An objection by {name}", [0])
  _ = post(user, debate_id, "A second thought by {name}", [1])
  user.send(Server.points.attack(debate_id, 1, 2))
  user.send(Server.points.drop_attack(debate_id, 2, 1))
  _ = post(user, debate_id, "A rebuttal by {name}", [1])
  accept(user, debate_id, 1, [3])
  contest(user, debate_id, 1, "A reason by {name}")
  Customer {
    people: [user],
    staff: [copy admin, copy clerk],  // They may see every user's data.
    staff_only: ["/_calls/people/*", "/_calls/chair/*"],
    refused: [(signed_out, "/_calls/account/my_name"), (clerk, only_for_admins)],
    leavers: [(leaver, admin.new_call(Server.people.set_disabled(leaver_id, true)))],
  }
}
