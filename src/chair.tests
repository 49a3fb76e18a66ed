import server/scenarios { TestClient, anonymous, wait }
import ./account { signed_in }
import ./committee { march, open_debate, proposal_for }
import ./debates
import ./main { play }
import ./people { invited }

with scenarios

fn titles(reader: TestClient) -> List<Text> {
  reader.send(Server.debates.list()).map(summary => copy summary.proposal.title)
}

test "a chair sees every debate, and a member only those that they have a seat in" {
  play(() => {
    ((ann, ann_id), (bo, _), (deputy, _)) = (invited("ann"), invited("bo"), invited("cy", :chair))
    _ = open_debate(signed_in("admin"), [ann_id], title: "Cold store")
    _ = open_debate(signed_in("admin"), [], title: "Ferry")
    expect titles(ann) == ["Cold store"] and titles(bo).is_empty()
    expect titles(deputy) == ["Ferry", "Cold store"]
    expect anonymous().send(Server.debates.list()) fails e and e.kind is :signed_out
  })
}

test "a member can't open a debate" {
  play(() => {
    expect open_debate(invited("ann").0, []) fails e and e.kind is :forbidden
  })
}

test "a debate can't be opened for a day that has passed, or seat someone who doesn't exist" {
  play(() => {
    admin = signed_in("admin")
    wait(24h * 2 + 4h)
    expect admin.send(Server.chair.open(proposal_for("Late"), march(2), [])) fails e
      and e.message == "That day has already passed."
    _ = admin.send(Server.chair.open(proposal_for("Today"), march(3), []))
    expect open_debate(admin, ["nobody"]) fails e and e.message.contains("no longer has an account")
  })
}
