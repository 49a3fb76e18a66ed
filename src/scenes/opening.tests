// Opening a debate, through the page.
import test_tabs { BrowserTab }
import server/scenarios { TestClient, wait }
import ../account { signed_in }
import ../debates
import ../main { play }
import ../people { invited }

with scenarios, test_tabs

test "a chair opens a debate, and leaves out a member who has a conflict" {
  play(() => {
    (ann, bo) = (invited("ann").0.open_tab("/"), invited("bo").0.open_tab("/"))
    chair = signed_in("admin").open_tab("/")
    chair.click("Open a debate")
    chair.type("Title", "Cold store")
    chair.type("Borrower", "Harbor Foods")
    chair.type("What's proposed", "Lend $2.4m")
    chair.click("bo")
    chair.type("Meeting day", "2027-02-20")
    chair.click("Open the debate")
    expect chair.is_visible("That day has already passed.") and chair.value("Title") == "Cold store"

    chair.type("Meeting day", "2027-03-10")
    chair.click("Open the debate")
    expect chair.address().starts_with("/debates/")
    expect test_tabs.becomes_true(15s, () => ann.is_visible("Cold store"))
    expect not bo.is_visible("Cold store")
  })
}

test "a member isn't offered a new debate, and is told why if they go there" {
  play(() => {
    tab = invited("ann").0.open_tab("/")
    expect not tab.is_visible("Open a debate") and not tab.is_visible("People")
    tab.visit("/new")
    expect tab.is_visible("You don't have permission to do that.")
  })
}

// Fills in the form, and leaves Bo out.
fn fill_in(chair: BrowserTab) {
  chair.type("Title", "Cold store")
  chair.type("Borrower", "Harbor Foods")
  chair.type("What's proposed", "Lend $2.4m")
  chair.click("bo")
  chair.type("Meeting day", "2027-03-10")
}

fn seats_in_newest(chair: TestClient) -> List<Text> {
  id = copy chair.send(Server.debates.list())[0].id
  chair.send(Server.debates.get(id)).seats.map(seat => copy seat.name)
}

test "someone who's invited while the form is being filled in isn't given a seat" {
  play(() => {
    (admin, _, _) = (signed_in("admin"), invited("ann"), invited("bo"))
    chair = admin.open_tab("/new")
    fill_in(chair)
    _ = invited("cy")
    wait(5s)
    chair.click("Open the debate")
    expect seats_in_newest(admin) == ["Admin", "ann"]
  })
}

test "someone who was left out still is, after the chair has been to another screen" {
  play(() => {
    (admin, _, _) = (signed_in("admin"), invited("ann"), invited("bo"))
    chair = admin.open_tab("/new")
    fill_in(chair)
    chair.click("People")
    chair.back()
    expect not chair.is_checked("bo") and chair.value("Title") == "Cold store"
    chair.click("Open the debate")
    expect seats_in_newest(admin) == ["Admin", "ann"]
  })
}
