// What an author does with a point that they've posted, other than reply for it.
import test_tabs { role }
import server/scenarios
import ../helpers/committee { Committee, post }
import ../helpers/screens { preview }
import ../main { play }

with scenarios, test_tabs

test "an author answers back, drops an attack, and withdraws" {
  play(() => {
    it = Committee()
    _ = post(it.ann, it.id, "Cash flow is thin", [0])
    _ = post(it.bo, it.id, "A new contract covers it", [1])
    tab = it.ann.open_tab("/debates/{it.id}?tab=points")
    expect not tab.is_visible("Withdraw #2") and not tab.is_visible("Stop #2 attacking #1")

    tab.click("Add an attack by #1")
    tab.type("Point to attack", "c")
    expect tab.texts(role(:option)) == ["#2: A new contract covers it"]
    tab.press("enter")
    expect preview(tab).size == 3
    tab.click("Attack it")
    expect it.letters() == "uuu"

    tab.click("Stop #1 attacking the proposal")
    expect it.letters() == "suu"

    tab.click("Withdraw #1")
    expect preview(tab) == ["#2 would be standing"]
    tab.click("Keep it")
    expect it.letters() == "suu"
    tab.click("Withdraw #1")
    tab.click("Withdraw it")
    expect it.letters() == "sws" and not tab.is_visible("Withdraw #1")
  })
}
