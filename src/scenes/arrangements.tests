// Seats and date, where a chair gives out seats, names stand-ins and moves the meeting.
import test_tabs { BrowserTab, css }
import server/scenarios { wait }
import ../chair
import ../helpers/committee { Committee, march }
import ../helpers/samples { one_objection, two_objections }
import ../helpers/screens { open_agenda }
import ../main { play }
import ../people { id_of, invited }

with scenarios, test_tabs

test "the chair changes who has a seat, and moves the meeting" {
  play(() => {
    (it, _) = (Committee(), invited("Di"))
    (chair, bo) = (it.chair.open_tab("/debates/{it.id}"), it.bo.open_tab("/debates/{it.id}"))
    chair.click("Seats and date")
    chair.click("Seat Di, di@example.com")
    chair.click("Unseat Bo, bo@example.com")
    expect it.debate().seats.map(seat => copy seat.name) == ["Mei", "Ann", "Cy", "Di"]
    expect test_tabs.becomes_true(15s, () => not bo.is_visible("Cold store"))

    chair.type("Meeting day", "2027-02-01")
    chair.click("Move the meeting")
    expect chair.is_visible("That day has already passed.")
    chair.type("Meeting day", "2027-03-17")
    chair.click("Move the meeting")
    expect it.debate().meeting == march(17)
  })
}

test "a chair who has no seat is told why they can't post, and can take one" {
  play(() => {
    it = Committee()
    tab = invited("Di", :chair).0.open_tab("/debates/{it.id}")
    expect tab.has_text(css("main"), "You have no seat")
      and not tab.is_visible("Raise an objection")
    tab.click("Seats and date")
    tab.click("Seat Di, di@example.com")
    tab.click("Done")
    expect tab.is_visible("Raise an objection")
  })
}

test "the chair can tell apart two people who have the same name" {
  play(() => {
    it = Committee()
    it.chair.send(Server.people.invite("Ann", "other@example.com", :member))
    tab = it.chair.open_tab("/new")
    expect Set.of(tab.texts(css(".seat-choices label"))).size == 5

    tab.visit("/debates/{it.id}")
    tab.click("Seats and date")
    tab.click(test_tabs.in_row("other@example.com", css("button")))
    expect it.debate().has_seat(id_of(it.chair, "other"))
  })
}

test "someone who's disabled is marked as such while they have a seat" {
  play(() => {
    it = Committee()
    it.chair.send(Server.people.set_disabled(id_of(it.chair, "Bo"), true))
    tab = it.chair.open_tab("/debates/{it.id}")
    tab.click("Seats and date")
    tab.click("Unseat Bo, can't sign in")
    expect it.debate().seats.size == 3 and tab.count(css(".seats li")) == 4
  })
}

// ## Stand-ins

// Opens the form for Ann's stand-in.
fn choosing_for_ann(it: Committee) -> BrowserTab {
  tab = it.chair.open_tab("/debates/{it.id}")
  tab.click("Seats and date")
  tab.click("Name a stand-in for Ann, ann@example.com")
  tab
}

test "the chair names, replaces and removes a stand-in, from among the others who have seats" {
  play(() => {
    (it, _) = (two_objections(), invited("Di"))
    tab = choosing_for_ann(it)
    expect tab.texts(css("option"))
      == ["Nobody", "Mei (mei@example.com)", "Bo (bo@example.com)", "Cy (cy@example.com)"]
    for name in ["Cy", "Bo"] {
      tab.type("Stand-in for Ann", id_of(it.chair, name))
      tab.click("Save")
      expect it.pairs() == ["{name} for Ann"]
      tab.click("{name} stands in for Ann, ann@example.com")
      expect tab.value("Stand-in for Ann") == id_of(it.chair, name)
    }

    tab.type("Stand-in for Ann", "Nobody")
    tab.click("Save")
    expect it.pairs() == [] and tab.count(css(".stand-in", text: "Name a stand-in")) == 4
  })
}

test "leaving the stand-in's form saves nothing, and goes back to Seats and date" {
  play(() => {
    it = two_objections()
    tab = choosing_for_ann(it)
    tab.type("Stand-in for Ann", id_of(it.chair, "Cy"))
    if each(true, false) { tab.click("Cancel") } else { tab.press("escape") }
    expect it.pairs() == [] and tab.is_focused("Name a stand-in for Ann, ann@example.com")
  })
}

test "the chair is stopped if a seat or the stand-in changes while they're choosing" {
  play(() => {
    it = two_objections()
    tab = choosing_for_ann(it)
    tab.type("Stand-in for Ann", id_of(it.chair, "Cy"))

    // After 15 seconds the page has heard of the change, and no longer offers Cy.
    delay = each(0s, 15s)
    not_seated: Text = "A stand-in has to be another person who has a seat in this debate."
    (leaver, message) = each<(Text?, Text)>(
      ("Ann", "Only someone who has a seat in this debate can have a stand-in."),
      ("Cy", if delay == 0s { not_seated } else { "Choose one of the options." }),
      (none, "This changed to “Bo (bo@example.com)” while you were editing."),
    )
    if leaver is some(name) {
      it.chair.send(Server.chair.unseat(it.id, id_of(it.chair, name)))
    } else {
      it.set_stand_in("Ann", "Bo")
    }

    before = it.pairs()
    wait(delay)
    tab.click("Save")
    expect it.pairs() == before and tab.has_text(css("[aria-label='Choose a stand-in']"), message)
  })
}

test "someone who's disabled can still be named as a stand-in" {
  play(() => {
    it = one_objection()
    it.chair.send(Server.people.set_disabled(id_of(it.chair, "Cy"), true))
    tab = choosing_for_ann(it)
    expect tab.texts(css("option"))
      == ["Nobody", "Mei (mei@example.com)", "Bo (bo@example.com)", "Cy (can't sign in)"]
    tab.type("Stand-in for Ann", id_of(it.chair, "Cy"))
    tab.click("Save")
    expect open_agenda(it).texts(css(".stand-ins li")) == ["Cy stands in for Ann"]
  })
}
