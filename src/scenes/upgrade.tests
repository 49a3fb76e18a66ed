// Starting on what earlier versions saved. The one before replies wrote before_replies.journal, in
// which "Still open" and "Closed before" are each like `two_objections`.
import test_tabs { css }
import server/scenarios { TestClient, anonymous, checkpoint, program_is_running, start, write_file }
import ../account { mailed_code, signed_in }
import ../debates
import ../helpers/committee { accept, open_debate, post }
import ../helpers/samples { two_objections }
import ../helpers/screens { items, settled, signatures }
import ../main { play }
import ../people { id_of }
import ../reset

with scenarios, test_tabs

const journal: [u8] = embed "before_replies.journal"

// The same, from a build that was doctored to delete #2 from "Still open".
const journal_with_a_gap: [u8] = embed "with_a_gap.journal"

// From a version that took line breaks. The proposal's lines and Ann's name have them, and so do
// Bo's #2, which rebuts her #1, and her reason for contesting that.
const journal_with_line_breaks: [u8] = embed "with_line_breaks.journal"

// No password that was saved outside a scene works in one.
fn signed_in_anew(name: Str) -> TestClient {
  since = checkpoint()
  anonymous().send(Server.reset.send_link("{name}@example.com"))
  anonymous().send(Server.reset.set_password(mailed_code(name, since), "a-password"))
  signed_in(name)
}

// Returns Ann, and the ids of the open debate and the closed one.
fn upgraded() -> (TestClient, Text, Text) {
  write_file("earlier/state.1", journal)
  start(["DATA=earlier"])
  ann = signed_in_anew("ann")
  [closed, open] = ann.send(Server.debates.list()) else panic("there should be two")
  expect (open.title, open.dispute_count, open.setback_count) == ("Still open", 2, 2)
  expect (closed.title, closed.dispute_count, closed.setback_count) == ("Closed before", 0, 2)
  (ann, copy open.id, copy closed.id)
}

test "debates that were saved before have the same labels and moves, and no stand-ins" {
  play(() => {
    (ann, open, closed) = upgraded()
    for id in [open, closed] {
      debate = ann.send(Server.debates.get(id))
      expect debate.argument.statuses == [:standing, :defeated, :defeated, :standing]
      expect debate.stand_ins.is_empty()
      expect debate.moves.map(move => (move.number, copy move.action))
        == [(1, :posted([0])), (2, :posted([0])), (3, :posted([1, 2]))]
    }
  })
}

test "in one that's still open, the defeated objections await a reply, and can get one" {
  play(() => {
    (ann, id, _) = upgraded()
    tab = ann.open_tab("/debates/{id}?tab=agenda")
    expect items(tab)
      == ["Objection awaiting a reply: #1, Ann", "Objection awaiting a reply: #2, Ann"]
    accept(ann, id, 1, [3])
    start([])
    tab.reload()
    expect items(tab) == ["Objection awaiting a reply: #2, Ann"] and settled(tab) == ["#1"]
  })
}

test "one that was closed keeps its agenda, and no tab says a word about replies" {
  play(() => {
    (ann, _, id) = upgraded()
    tab = ann.open_tab("/debates/{id}?tab=agenda")
    expect tab.is_visible("Agenda: 0 unresolved disputes") and settled(tab) == ["#1", "#2"]
    for name in ["diagram", "yours", "agenda", "points", "history"] {
      tab.visit("/debates/{id}?tab={name}&point=1")
      shown = tab.screen().lower_ascii()
      expect shown.contains("cash flow is thin")
      expect not ["reply", "accept", "contest", "await"].any(word => shown.contains(word))
    }

    expect accept(ann, id, 1, [3]) fails e and e.message.contains("has closed this debate")
  })
}

test "a debate that was saved with line breaks opens, and everything in it still works" {
  play(() => {
    write_file("earlier/state.1", journal_with_line_breaks)
    start(["DATA=earlier"])
    (mei, ann, bo) = (signed_in_anew("mei"), signed_in_anew("ann"), signed_in_anew("bo"))
    id = copy bo.send(Server.debates.list())[0].id
    expect bo.send(Server.debates.get(id)).argument.points[2].wording.headline.has('\n')
    tab = bo.open_tab("/debates/{id}?tab=agenda")
    expect signatures(tab, ".downfall") == ["#2 Bo"]
    expect tab.texts(css(".downfall li")) == ["#2 Bo I checked the contract” (Mei) and #3 “I agree"]
    expect tab.texts(css(".reply")) == ["Ann Okafor contests this: “It isn't signed”"]

    accept(ann, id, 1, [2])
    tab.click("All points")
    tab.click("Withdraw #2")
    tab.click("Withdraw it")
    tab.click("Agenda 1")
    expect items(tab) == ["Standing objection: #1, Ann Okafor"]

    // Her name isn't a new one, so she can be given a seat, and post under it.
    expect post(ann, open_debate(mei, [id_of(mei, "ann")]), "Cash flow is thin", [0]) == 1
  })
}

test "a server whose saved debates break the record's rules refuses to start, and says so" {
  play(() => {
    write_file("broken/state.1", journal_with_a_gap)
    for _ in 0..2 {
      since = checkpoint()
      start(["DATA=broken"])
      expect not program_is_running() and since.exit_codes().last() == 1
      expect since.was_logged("breaks the record's rules: a point or a move is missing")
    }
  })
}

// What an earlier version's page kept in the browser, a draft to a line. One is found by its
// Autosave's name, its form's key and its fields' names, so changing those would strand it.
const unsent_words: Str = embed "unsent_words.jsonl"

test "words that an earlier version's page left unsent are back in their fields" {
  play(() => {
    it = two_objections()
    (line, button, field, words) = each<(Int, Str, Str, Str)>(
      (0, "Rebut #3", "Your point, in one line", "It isn't signed"),
      (0, "Rebut #3", "Reasons and evidence", "I rang the customer."),
      (1, "Contest the rebuttals of #1", "Your reason, in one line", "No way"),
      (2, "Close debate", "Closing remarks, if any", "Please bring it."),
    )
    writer = if button == "Close debate" { it.chair } else { it.ann }
    tab = writer.open_tab("/debates/{it.id}?tab=points")
    draft = unsent_words.lines()[line].replace("DEBATE", it.id)
    tab.store(:unsent, "stet-draft/{draft.split('"').list()[3]}", draft)
    tab.reload()
    tab.click(button)
    expect tab.value(field) == words
  })
}
