import test_tabs { css }
import server/scenarios { TestClient, anonymous }
import ./account { joined }
import ./main { play }
import ./people { invited }

// Returns Sue, the secretary, once she has opened a year for each count of issues, from 2028 on.
pub fn secretary_with_years(issue_counts: [IssueCount]) -> TestClient {
  (sue, _) = invited("sue", :secretary)
  for i, issues in issue_counts { sue.send(Server.years.open(2028 + i, issues)) }
  sue
}

test "the secretary opens, resizes and removes years" with scenarios, test_tabs {
  play(() => {
    sue = secretary_with_years([])
    tab = sue.open_tab("/years")
    expect tab.is_visible("No years are open yet.") and tab.value("Year") == "2028"
    tab.click("Open year")
    expect tab.value("Year") == "2029"
    tab.type("Issues", "2")
    tab.click("Open year")
    expect tab.texts(css(".years h2")) == ["2028", "2029"]
    expect tab.value("Issues in 2028") == "3" and tab.value("Issues in 2029") == "2"

    tab.type("Issues in 2029", "5")
    tab.click("Save 2029")
    tab.click("Remove 2028")
    tab.click("Remove year")
    expect sue.send(Server.years.list()).map(it => (it.year, Int(it.issues))) == [(2029, 5)]
  })
}

test "a year can't be opened twice, when it's over, or far ahead" with scenarios {
  play(() => {
    sue = secretary_with_years([2])
    for (year, message) in [
      (2028, "2028 is already on the list."),
      (2026, "2026 is already over."),
      (2058, "Plan no more than 30 years ahead."),
    ] {
      expect sue.send(Server.years.open(year, 1)) fails e and e.message == message
    }

    for year in [2027, 2057] { sue.send(Server.years.open(year, 1)) }
    expect sue.send(Server.years.list()).map(it => it.year) == [2027, 2028, 2057]
  })
}

test "a screen that's out of date can't undo a change to a year" with scenarios {
  play(() => {
    sue = secretary_with_years([2])
    seen = copy sue.send(Server.years.list())[0]
    _ = sue.send(Server.years.resize(2028, Edit.of(2, 4)))
    expect sue.send(Server.years.resize(2028, Edit.of(2, 3))) fails _
    expect sue.send(Server.years.remove(Seen.of(seen))) fails _
    expect sue.send(Server.years.list())[0].issues == 4
  })
}

test "members can't change years, and visitors can't see them" with scenarios, test_tabs {
  play(() => {
    (_, ann) = (secretary_with_years([2]), joined("ann"))
    seen = copy ann.send(Server.years.list())[0]
    expect ann.send(Server.years.open(2029, 1)) fails e and e.kind is :forbidden
    expect ann.send(Server.years.resize(2028, Edit.of(2, 3))) fails e and e.kind is :forbidden
    expect ann.send(Server.years.remove(Seen.of(seen))) fails e and e.kind is :forbidden
    tab = ann.open_tab("/years")
    expect tab.is_visible("Go to the plan") and tab.count(css("form")) == 0
    expect anonymous().send(Server.years.list()) fails e and e.kind is :signed_out
  })
}
