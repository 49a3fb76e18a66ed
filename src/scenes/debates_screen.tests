// The list of debates.
import test_tabs { css }
import server/scenarios { wait }
import ../account { signed_in }
import ../helpers/committee { Committee, accept, open_debate }
import ../helpers/samples { cold_store, one_objection, two_objections }
import ../main { play }
import ../people { invited }

with scenarios, test_tabs

test "the list tells each reader what to defend, and what's unresolved" {
  play(() => {
    it = cold_store()
    _ = open_debate(it.chair, [], title: "Later", day: 20)
    _ = open_debate(it.chair, [], title: "Sooner", day: 5)
    (ann, chair) = (it.ann.open_tab("/"), it.chair.open_tab("/"))
    expect chair.texts(css(".open-debates h2")) == ["Sooner", "Cold store", "Later"]
    expect chair.texts(css(".meets .end")) == ["0 points", "9 points", "0 points"]
    expect chair.texts(css(".todo")) == ["Defend 1 of your points", "4 disputes on the agenda"]

    expect ann.texts(css(".state")) == ["2 objections still standing"]
    expect ann.texts(css(".todo")) == ["Defend 2 of your points", "4 disputes on the agenda"]
    ann.click("Defend 2 of your points")
    expect ann.is_visible("What you still need to answer")
  })
}

test "a member is told of the disputes that are left when every objection is defeated" {
  play(() => {
    it = two_objections()
    bo = it.bo.open_tab("/")
    expect bo.texts(css(".state")) == ["Every objection is defeated"]
    expect bo.texts(css(".todo")) == ["2 disputes on the agenda"]
    accept(it.ann, it.id, 1, [3])
    expect test_tabs.becomes_true(15s, () => bo.texts(css(".todo")) == ["1 dispute on the agenda"])
    accept(it.ann, it.id, 2, [3])
    expect test_tabs.becomes_true(15s, () => bo.count(css(".todo")) == 0)
  })
}

test "a debate stays open past its meeting day, and moves to the table once it's closed" {
  play(() => {
    it = cold_store()
    wait(24h * 10)
    tab = signed_in("ann").open_tab("/")
    expect tab.has_text(css(".meets"), "Was to meet on Mar 10, 2027")
    it.close()
    expect test_tabs.becomes_true(15s, () => tab.count(css(".open-debates")) == 0)
    expect tab.texts(css("tbody th, tbody td"))
      == ["Cold store", "Harbor Foods", "Mar 10, 2027", "Defeated", "4"]
  })
}

test "an empty list says what to expect" {
  play(() => {
    expect invited("ann").0.open_tab("/").has_text(css(".empty"), "when the chair gives you one")
    expect signed_in("admin").open_tab("/").has_text(css(".empty"), "Open one for each proposal")
  })
}

test "closed debates go by their meeting day, latest first, and each leads to its agenda" {
  play(() => {
    it = one_objection()
    ferry = open_debate(it.chair, [], title: "Ferry", day: 20)
    bakery = open_debate(it.chair, [], title: "Bakery", day: 5)
    for id in [ferry, copy it.id, bakery] { Committee { ..it, id }.close() }
    tab = it.chair.open_tab("/")
    expect tab.texts(css("tbody th, tbody td")) == [
      "Ferry", "Harbor Foods", "Mar 20, 2027", "Standing", "0",
      "Cold store", "Harbor Foods", "Mar 10, 2027", "Defeated", "1",
      "Bakery", "Harbor Foods", "Mar 5, 2027", "Standing", "0",
    ]

    tab.click("Cold store")
    expect tab.texts(css("h1")) == ["Cold store"] and tab.is_visible("Agenda: 1 unresolved dispute")
  })
}
