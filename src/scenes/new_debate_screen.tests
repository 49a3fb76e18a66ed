// Opening a debate.
import test_tabs { BrowserTab, css, in_row }
import server/scenarios { TestClient, wait }
import ../account { UserName, signed_in }
import ../debates
import ../main { play }
import ../people { id_of, invited }

with scenarios, test_tabs

test "a chair opens a debate, and leaves out a member who has a conflict" {
  play(() => {
    (ann, bo) = (invited("ann").0.open_tab("/"), invited("bo").0.open_tab("/"))
    chair = signed_in("admin").open_tab("/")
    chair.click("Open a debate")
    fill_in(chair)
    chair.type("Meeting day", "2027-02-20")
    chair.click("Open the debate")
    expect chair.is_visible("That day has already passed.") and chair.value("Title") == "Cold store"

    chair.type("Meeting day", "2027-03-10")
    chair.click("Open the debate")
    expect chair.address().starts_with("/debates/")
    expect test_tabs.becomes_true(15s, () => ann.is_visible("Cold store"))
    expect not bo.is_visible("Cold store")
  })
}

test "a member isn't offered a new debate, and is told why if they go there" {
  play(() => {
    tab = invited("ann").0.open_tab("/")
    expect not tab.is_visible("Open a debate") and not tab.is_visible("People")
    tab.visit("/new")
    expect tab.is_visible("You don't have permission to do that.")
  })
}

fn box_for(name: Str) -> Text { "{name} {name}@example.com" }

fn type_proposal(chair: BrowserTab) {
  chair.type("Title", "Cold store")
  chair.type("Borrower", "Harbor Foods")
  chair.type("What's proposed", "Lend $2.4m")
  chair.type("Meeting day", "2027-03-10")
}

// Fills in the form, with a seat for Ann and none for Bo.
fn fill_in(chair: BrowserTab) {
  type_proposal(chair)
  chair.click(box_for("ann"))
}

fn seats_in_newest(chair: TestClient) -> List<Text> {
  id = copy chair.send(Server.debates.list())[0].id
  chair.send(Server.debates.get(id)).seats.map(seat => copy seat.name)
}

test "someone who's invited while the form is being filled in isn't given a seat" {
  play(() => {
    (admin, _, _) = (signed_in("admin"), invited("ann"), invited("bo"))
    chair = admin.open_tab("/new")
    fill_in(chair)
    _ = invited("cy")
    wait(5s)
    chair.click("Open the debate")
    expect seats_in_newest(admin) == ["Admin", "ann"]
  })
}

test "someone who was left out still is, after the chair has been to another screen" {
  play(() => {
    (admin, _, _) = (signed_in("admin"), invited("ann"), invited("bo"))
    chair = admin.open_tab("/new")
    fill_in(chair)
    chair.click("People")
    chair.back()
    expect not chair.is_checked(box_for("bo")) and chair.value("Title") == "Cold store"
    chair.click("Open the debate")
    expect seats_in_newest(admin) == ["Admin", "ann"]
  })
}

type Member = ann | bo | cy
type Interruption = click(Member) | disable(Member) | enable(Member) | look_at_people | reload
type Interruptions = List<Interruption> where it.size <= 6

// Cy's account is disabled when the chair begins, so enabling it brings someone new.
test "whatever interrupts the form, the seats go to just those whom the chair left ticked" (
  interruptions: Interruptions,
) {
  set_time_limit(5m)
  play(() => {
    (admin, ids) = (signed_in("admin"), Member.all.map(member => invited(member.name).1))
    admin.send(Server.people.set_disabled(ids[Int(Member.cy)], true))
    chair = admin.open_tab("/new")
    fill_in(chair)
    var offered: List<Member> = [:ann, :bo], ticked: List<Member> = [:ann]
    var has_lost_a_box = false
    for interruption in interruptions {
      match interruption {
        :click(member) if offered.has(member) => {
          chair.click(box_for(member.name))
          if ticked.has(member) { ticked.retain(it => it != member) } else { ticked.push(member) }
        }
        :click(_) => {}
        :disable(member) | :enable(member) => {
          is_disabled = interruption is :disable(_)
          admin.send(Server.people.set_disabled(ids[Int(member)], is_disabled))
          if is_disabled and offered.has(member) { has_lost_a_box = true }
          offered.retain(it => it != member)
          if is_disabled { ticked.retain(it => it != member) } else { offered.push(member) }
        }
        :look_at_people => {
          chair.click("People")
          chair.back()
        }
        :reload => chair.reload()
      }

      wait(5s)
      for member in offered {
        expect chair.is_checked(box_for(member.name)) == ticked.has(member)
      }

      // If a box has gone, the page may quote what was typed, and not put it back.
      if has_lost_a_box and chair.value("Title") == "" {
        expect chair.screen().contains("You had typed: “Cold store")
        type_proposal(chair)
      }
    }

    chair.click("Open the debate")
    seated = Member.all.filter(it => ticked.has(it)).map(it => Text(it.name))
    expect seats_in_newest(admin).sorted() == ["Admin"] + seated
  })
}

// The last of these is the chair's own name too.
table Name | text: UserName {
  ann      | "Ann"
  bo       | "Bo"
  admin    | "Admin"
}

type Names = List<Name> where 1 <= it.size <= 3

// No two accounts have the same address, so that's what a seat has to be offered by.
test "whatever people are called, the chair seats and unseats just whom they mean to" (
  names: Names,
  pick: u8,
) {
  set_time_limit(5m)
  play(() => {
    admin = signed_in("admin")
    for i, name in names {
      admin.send(Server.people.invite(name.text, "user{i}@example.com", :member))
    }

    meant = "user{Int(pick) % names.size}"
    (address, id) = ("{meant}@example.com", id_of(admin, meant))
    chair = admin.open_tab("/new")
    type_proposal(chair)
    chair.click(css(".seat-choices label", showing: address))
    chair.click("Open the debate")
    debate_id = copy admin.send(Server.debates.list())[0].id
    seats = admin.send(Server.debates.get(debate_id)).seats
    expect seats.size == 2 and seats[1].id == id

    // A screen reader gives just a button's name.
    chair.click("Seats and date")
    rows = List.filled_by(names.size + 1, i => ".seats li:nth-child({i + 1})")
    buttons = rows.map(row => chair.name_of(css("{row} > button")))
      + rows
        .filter(row => chair.count(css("{row} .stand-in")) > 0)
        .map(row => chair.name_of(css("{row} .stand-in")))
    expect Set.of(buttons).size == rows.size + seats.size
    chair.click(in_row(address, css("button", text: "Unseat")))
    expect admin.send(Server.debates.get(debate_id)).seats == seats[..1]
  })
}
