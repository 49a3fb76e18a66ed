import test_tabs { open_tab }
import server/scenarios { TestClient, anonymous, checkpoint }
import ./account { mailed_code, signed_in }
import ./chair
import ./debates
import ./helpers/committee { Committee, open_debate, post }
import ./main { play }
import ./people
import ./reset
import ./roles { Role }

// Returns someone whom the admin has invited, and their account's id. "Ann Okafor" gets the address
// ann@example.com.
pub fn invited(full_name: Str, role: Role = :member) -> (TestClient, Text) {
  name = full_name.cut(' ').0.lower_ascii()
  (admin, since) = (signed_in("admin"), checkpoint())
  admin.send(Server.people.invite(full_name, "{name}@example.com", role))
  anonymous().send(Server.reset.set_password(mailed_code(name, since), "a-password"))
  (signed_in(name), id_of(admin, name))
}

// The id of the account that has this first name in its address.
pub fn id_of(staff: TestClient, name: Str) -> Text {
  (everyone, email) = (staff.send(Server.people.list()), "{name.lower_ascii()}@example.com")
  copy (everyone.first_where(it => it.email == email) else panic("not listed")).id
}

test "an admin invites someone as a chair, demotes them, and disables them"
    with scenarios, test_tabs {
  play(() => {
    (office, since) = (signed_in("admin").open_tab("/account"), checkpoint())
    office.click("People")
    office.type("Their name", "ann")
    office.type("Their email", "ann@example.com")
    office.type("Their role", "chair")
    office.click("Invite")
    anonymous().send(Server.reset.set_password(mailed_code("ann", since), "a-password"))

    ann = signed_in("ann")
    expect ann.send(Server.people.list()).size == 2
    office.click("Make ann@example.com member")
    expect ann.send(Server.people.list()) fails e and e.kind is :forbidden
    office.click("Disable ann@example.com")
    expect ann.send(Server.people.list()) fails e and e.kind is :signed_out
  })
}

test "a chair can't give a role, or change their equals or an admin" with scenarios {
  play(() => {
    ((ann, _), _) = (invited("ann", :chair), invited("bo", :chair))
    inviting = Server.people.invite("cy", "cy@example.com", :chair)
    expect ann.send(inviting) fails e and e.kind is :forbidden
    for person in ann.send(Server.people.list()) {
      expect ann.send(Server.people.set_disabled(person.id, true)) fails e and e.kind is :forbidden
    }
  })
}

test "an admin can disable another, even the first, but not themselves" with scenarios {
  play(() => {
    ((ann, ann_id), first) = (invited("ann", :admin), signed_in("admin"))
    ann.send(Server.people.set_disabled(id_of(ann, "admin"), true))
    expect first.send(Server.people.list()) fails e and e.kind is :signed_out
    expect ann.send(Server.people.set_disabled(ann_id, true)) fails e and e.kind is :forbidden
  })
}

// Invites di@example.com under this name, and returns the id of the account, which nobody has
// accepted yet.
fn invite_di(staff: TestClient, name: UserName) -> Text {
  staff.send(Server.people.invite(name, "di@example.com", :member))
  id_of(staff, "Di")
}

fn seats_in(staff: TestClient, debate_id: Str) -> List<Text> {
  staff.send(Server.debates.get(debate_id)).seats.map(seat => copy seat.name)
}

test "deleting an invitation gives up its seats, except in a debate that's closed" with scenarios {
  play(() => {
    it = Committee()
    di_id = invite_di(it.chair, "Di")
    it.chair.send(Server.chair.seat(it.id, di_id))
    it.close()
    still_open = [open_debate(it.chair, [di_id]), open_debate(it.chair, [di_id])]
    it.chair.send(Server.people.withdraw(di_id))
    for id in still_open { expect seats_in(it.chair, id) == ["Mei"] }
    expect seats_in(it.chair, it.id) == ["Mei", "Ann", "Bo", "Cy", "Di"]
  })
}

test "inviting an address again doesn't put its holder in a seat that has another name"
    with scenarios {
  play(() => {
    it = Committee()
    di_id = invite_di(it.chair, "Eve")
    it.chair.send(Server.chair.seat(it.id, di_id))
    expect invite_di(it.chair, "Eve") == di_id
    expect invite_di(it.chair, "Di") fails e and e.message.contains("has a seat as Eve")

    // With no seat, the name can be put right.
    it.chair.send(Server.chair.unseat(it.id, di_id))
    (di, _) = invited("Di")
    it.chair.send(Server.chair.seat(it.id, di_id))
    _ = post(di, it.id, "Cash flow is thin", [0])
    expect it.debate().argument.points[1].author.name == "Di"
  })
}
