// Long text on a narrow screen. These need a layout, so they only run with --browser.
import test_tabs { css }
import server/scenarios
import ../account { signed_in }
import ../committee { open_debate, post }
import ../main { play }
import ../people { invited }

with scenarios, test_tabs

test "a long name doesn't run off a phone's screen" {
  test_tabs.browser_only()
  play(() => {
    (ann, ann_id) = invited("Ann Fitzgerald-Montgomery (Head of Credit Risk, Northern Region)")
    id = open_debate(signed_in("admin"), [ann_id])
    _ = post(ann, id, "Cash flow is thin", [0])
    tab = ann.open_tab("/debates/{id}")
    tab.resize(390, 800)
    expect not tab.overflows_horizontally(css("html"))
  })
}
