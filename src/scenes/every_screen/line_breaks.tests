// A new line or name has no line break, and no NUL.
import test_tabs { css }
import server/scenarios { checkpoint, program_is_running, start }
import ../../../share/point { Wording }
import ../../../share/proposal { Line, Proposal }
import ../../account { UserName }
import ../../chair
import ../../debates
import ../../helpers/committee { contest, march, post, proposal_for }
import ../../helpers/samples { one_objection }
import ../../main { play }
import ../../people
import ../../points

with scenarios, test_tabs

const refusal = "Keep this to one line, with no line break or NUL in it."

fn line(text: Str) -> Line { Line.of(text) else panic("that's too long") }

fn broken_lines() -> List<Line> {
  "\n\r\u{b}\u{c}\u{85}\u{2028}\u{2029}\0".chars.list()
    .flat_map(c => { [line("I{c}agree"), line("{c}I agree"), line("I agree{c}")] })
}

test "a headline or a contest's reason that has one is refused, and adds no move" {
  play(() => {
    it = one_objection()
    _ = post(it.bo, it.id, "A contract is expected", [1])
    for text in broken_lines() {
      expect post(it.bo, it.id, text, [1]) fails e and e.message == refusal
      expect contest(it.ann, it.id, 1, text) fails e and e.message == refusal
    }

    expect it.debate().moves.size == 2
  })
}

test "a title, a borrower, terms or a name that has one is refused" {
  play(() => {
    (it, good) = (one_objection(), proposal_for("Ferry"))
    for text in broken_lines() {
      for proposal in [
        Proposal { ..good, title: text },
        Proposal { ..good, borrower: text },
        Proposal { ..good, terms: text },
      ] {
        expect it.chair.send(Server.chair.open(proposal, march(10), [])) fails e
          and e.message == refusal
      }

      name = UserName.of(text) else panic("that's short enough")
      expect it.chair.send(Server.people.invite(name, "di@example.com", :member)) fails e
        and e.message == refusal
    }

    expect it.chair.send(Server.debates.list()).size == 1
    expect it.chair.send(Server.people.list()).size == 5
  })
}

test "a new admin's name can't have one, though a server that has its admin still starts" {
  play(() => {
    _ = one_objection()
    start(["ADMIN_NAME=Mei\nTanaka"])
    expect program_is_running()

    since = checkpoint()
    start(["DATA=fresh", "ADMIN_NAME=Mei\nTanaka"])
    expect not program_is_running() and since.exit_codes().last() == 1
    expect since.was_logged("ADMIN_NAME")
  })
}

test "a form says which field has one" {
  play(() => {
    it = one_objection()
    _ = post(it.bo, it.id, "A contract is expected", [1])
    (reader, address, opener, field, sender) = each<(Text, Text, Text, Text, Text)>(
      ("ann", "/debates/{it.id}", "Raise an objection", "Your point, in one line", "Post"),
      (
        "ann",
        "/debates/{it.id}?point=1",
        "Contest the rebuttals of #1",
        "Your reason, in one line",
        "Contest them",
      ),
      ("mei", "/", "Open a debate", "Borrower", "Open the debate"),
      ("mei", "/", "People", "Their name", "Invite"),
    )
    tab = (if reader == "ann" { it.ann } else { it.chair }).open_tab(address)
    tab.click(opener)
    for (other, text) in [
      ("Title", "Ferry"), ("What's proposed", "Lend"), ("Meeting day", "2027-03-10"),
      ("Their email", "di@example.com"),
    ] {
      if tab.is_visible(other) { tab.type(other, text) }
    }

    tab.paste(field, "I\u{2028}agree")
    tab.click(sender)
    if sender == "Contest them" {
      expect tab.texts(css("dialog .form-error")) == [refusal]  // It has no other field.
    } else {
      expect tab.texts(css(".field-error")) == [refusal]
      expect tab.attribute(field, "aria-invalid") == "true"
    }
  })
}

test "Hebrew, curly quotes and a joined emoji are posted, and longer text may have line breaks" {
  play(() => {
    it = one_objection()
    for headline in [line("החוזה נחתם"), line("“It isn’t signed”"), line("Ask the 👩\u{200d}💼")] {
      wording = Wording { headline, detail: "One reason.\r\nAnother.\u{2028}A third." }
      number = it.bo.send(Server.points.post(it.id, wording, [1]))
      expect it.debate().argument.points[number].wording == wording
    }
  })
}
