// Long text on a narrow screen. These need a layout, so they only run with --browser.
import test_tabs { css }
import server/scenarios
import ../../share/point { Wording }
import ../../share/proposal { Line, Proposal }
import ../account { signed_in }
import ../chair
import ../committee { contest, march, open_debate, post }
import ../main { play }
import ../people { invited }
import ../points

with scenarios, test_tabs

test "a long name doesn't run off a phone's screen" {
  test_tabs.browser_only()
  play(() => {
    (ann, ann_id) = invited("Ann Fitzgerald-Montgomery (Head of Credit Risk, Northern Region)")
    id = open_debate(signed_in("admin"), [ann_id])
    _ = post(ann, id, "Cash flow is thin", [0])
    tab = ann.open_tab("/debates/{id}")
    tab.resize(390, 800)
    expect not tab.overflows_horizontally(css("html"))
  })
}

test "the longest words that are allowed fit on every screen" {
  test_tabs.browser_only()
  set_time_limit(5m)
  play(() => {
    line = Line.of("W".repeat(140)) else panic("that's the limit")
    (ann, _) = invited("Ann {"W".repeat(96)}", :chair)
    proposal = Proposal { title: line, borrower: line, terms: line, summary: line }
    id = ann.send(Server.chair.open(proposal, march(10), [invited("Bo {"W".repeat(97)}").1]))

    // #1 stands, #2 is defeated by #3, and #4 and #5 are deadlocked.
    for target in [0, 0, 2, 0, 4] {
      _ = ann.send(Server.points.post(id, Wording { headline: line, detail: line }, [target]))
    }

    ann.send(Server.points.attack(id, 4, 5))
    contest(ann, id, 2, line)
    tab = ann.open_tab("/")
    tab.resize(390, 800)
    tabs = ["diagram", "yours", "agenda", "points", "history"].map(it => "/debates/{id}?tab={it}")
    spilling = (tabs + ["/", "/new", "/people"]).filter(address => {
      tab.visit(address)
      tab.overflows_horizontally(css("html"))
    })

    expect spilling == []
  })
}
