// Writing and posting a point.
import test_tabs { css, role }
import server/scenarios { wait }
import ../helpers/committee { Committee, post }
import ../helpers/samples { cold_store, one_objection }
import ../helpers/screens { open_agenda, preview }
import ../main { play }
import ../points

with scenarios, test_tabs

test "a member raises an objection, and is told if it has no words" {
  play(() => {
    it = Committee()
    tab = it.ann.open_tab("/debates/{it.id}?tab=points")
    tab.click("Raise an objection")
    expect preview(tab) == ["The proposal would be defeated"]
    tab.type("Your point, in one line", " ")
    tab.type("Reasons and evidence", "Cover falls to 1.05x.")
    tab.click("Post")
    expect tab.is_visible("Write one line, of up to 140 characters.")
    tab.type("Your point, in one line", "Cash flow is thin")
    tab.click("Post")
    expect tab.is_visible("1 objection still standing") and tab.is_visible("Cover falls to 1.05x.")

    tab.click("Raise an objection")
    expect tab.value("Your point, in one line") == ""
  })
}

test "a rebuttal of two points does just what its preview said" {
  play(() => {
    it = cold_store()
    tab = it.chair.open_tab("/debates/{it.id}?tab=points")
    tab.click("Rebut #6")
    expect preview(tab) == ["#1 would be defeated", "#4 would be standing", "#6 would be defeated"]
    tab.type("What it attacks", "energy")
    tab.click(role(:option, "#10: Energy costs aren't hedged"))
    expect preview(tab) == [
      "The proposal would be undecided",
      "#1 would be defeated",
      "#4 would be standing",
      "#6 would be defeated",
      "#10 would be defeated",
    ]
    tab.type("Your point, in one line", "Both contracts were signed today")
    tab.click("Post")
    expect it.letters() == "uddussduuwds"
  })
}

test "a point is posted once, whatever the network does" {
  play(() => {
    it = Committee()
    tab = it.ann.open_tab("/debates/{it.id}")
    tab.click("Raise an objection")
    tab.type("Your point, in one line", "Cash flow is thin")
    tab.set_network(each(:lost_request(1), :lost_reply(1), :repeat(5s)))
    tab.click("Post")
    wait(45s)
    expect it.letters() == "ds" and not tab.is_visible("Post")
  })
}

test "someone who's rebutting a point that gets withdrawn is told, and keeps their words" {
  play(() => {
    it = Committee()
    _ = post(it.ann, it.id, "Cash flow is thin", [0])
    tab = it.bo.open_tab("/debates/{it.id}?tab=points")
    tab.click("Rebut #1")
    tab.type("Your point, in one line", "A new contract covers it")
    it.ann.send(Server.points.withdraw(it.id, 1))
    wait(15s)
    tab.click("Post")
    expect tab.is_visible("#1 has been withdrawn, so there's no need to attack it.")
    expect tab.value("Your point, in one line") == "A new contract covers it"
  })
}

test "a rebuttal quotes its target, and Escape asks before it discards what's been typed" {
  play(() => {
    it = cold_store()
    tab = it.bo.open_tab("/debates/{it.id}?point=6")
    tab.click("Rebut #6")
    expect tab.texts(css(".quote p")) == ["We've only seen a letter of intent."]
    tab.type("Your point, in one line", "It was signed today")
    tab.press("escape")
    tab.click("Keep writing")
    expect tab.value("Your point, in one line") == "It was signed today"
    tab.press("escape")
    tab.click("Discard")
    tab.click("Rebut #6")
    expect tab.value("Your point, in one line") == ""
  })
}

test "an objection that's taken off the proposal is posted as a point that attacks nothing" {
  play(() => {
    it = one_objection()
    tab = it.bo.open_tab("/debates/{it.id}?tab=points")
    tab.click("Raise an objection")
    expect tab.texts(css("dialog h2")) == ["Object to the proposal"]
    expect tab.is_visible("No other label would change.")
    tab.press_in("What it attacks", "backspace")
    expect tab.texts(css("dialog h2")) == ["Post a point"]

    tab.type("Your point, in one line", "Ask for a guarantor")
    tab.click("Post")
    expect tab.texts(css("#point-2 h3")) == ["Ask for a guarantor"]
    expect tab.texts(css("#point-2 .badge")) == ["Standing"]
    expect tab.count(css("#point-2 h4, #point-2 .links")) == 0
    expect open_agenda(it).is_visible("Agenda: 1 unresolved dispute")
  })
}
