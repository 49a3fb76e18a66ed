// Long text on a narrow screen. These need a layout, so they only run with --browser.
import calls { Edit }
import test_tabs { css }
import server/scenarios
import ../../../share/point { Wording }
import ../../../share/proposal { Line, Proposal }
import ../../account { signed_in }
import ../../chair
import ../../helpers/committee { contest, march, open_debate, post }
import ../../main { play }
import ../../people { invited }
import ../../points

with scenarios, test_tabs

test "a long name doesn't run off a phone's screen" {
  test_tabs.browser_only()
  play(() => {
    (ann, ann_id) = invited("Ann Fitzgerald-Montgomery (Head of Credit Risk, Northern Region)")
    id = open_debate(signed_in("admin"), [ann_id])
    _ = post(ann, id, "Cash flow is thin", [0])
    tab = ann.open_tab("/debates/{id}")
    tab.resize(390, 800)
    expect not tab.overflows_horizontally(css("html"))
  })
}

test "the longest words that are allowed fit on every screen" {
  test_tabs.browser_only()
  set_time_limit(5m)
  play(() => {
    line = Line.of("W".repeat(140)) else panic("that's the limit")
    (ann, ann_id) = invited("Ann {"W".repeat(96)}", :chair)
    (bo, bo_id) = invited("Bo {"W".repeat(97)}")
    proposal = Proposal { title: line, borrower: line, terms: line, summary: line }
    id = ann.send(Server.chair.open(proposal, march(10), [copy bo_id]))

    // #1 stands, #2 is defeated by #3, and #4 and #5 are deadlocked.
    for target in [0, 0, 2, 0, 4] {
      _ = ann.send(Server.points.post(id, Wording { headline: line, detail: line }, [target]))
    }

    ann.send(Server.points.attack(id, 4, 5))
    contest(ann, id, 2, line)
    _ = ann.send(Server.chair.set_stand_in(id, ann_id, Edit<Text?>.of(none, bo_id)))
    tab = ann.open_tab("/")
    tab.resize(390, 800)
    tabs = ["diagram", "yours", "agenda", "points", "history"].map(it => "/debates/{id}?tab={it}")
    spilling = (tabs + ["/", "/new", "/people"]).filter(address => {
      tab.visit(address)
      tab.overflows_horizontally(css("html"))
    })

    expect spilling == []

    tab.visit("/debates/{id}")
    tab.click("Seats and date")
    tab.click(css(".stand-in", text: "Bo {"W".repeat(97)} stands in"))
    for name in ["Seats and date", "Choose a stand-in"] {
      expect not tab.overflows_horizontally(css("dialog[aria-label='{name}']"))
    }

    stand_in = bo.open_tab("/debates/{id}?tab=yours")
    stand_in.resize(390, 800)
    expect stand_in.count(css(".standing-in .point")) == 2
    expect not stand_in.overflows_horizontally(css("html"))
  })
}
