// Follows the example in README.md, step by step. If one changes, so must the other.
import test_tabs { BrowserTab, css, open_tab }
import server/scenarios
import ./helpers { sign_in_by_form, stamps_in }
import ./main { play }

fn propose_by_form(tab: BrowserTab, title: Str, theme: Str, anniversary_of: Str, ticks: [Int]) {
  tab.click("Plan")
  tab.click("Propose a subject")
  tab.type("Title", title)
  tab.type("Theme", theme)
  tab.type("Anniversary of (optional)", anniversary_of)
  for year in ticks { tab.click("{year}") }
  tab.click("Propose")
}

test "one person can follow the README's example" with scenarios, test_tabs {
  play(() => {
    tab = open_tab("/")
    sign_in_by_form(tab, "admin", "a-password")
    expect tab.is_visible("No years are open for planning.")

    tab.click("Years")
    for year in [2028, 2029] {
      expect tab.value("Year") == "{year}"
      tab.type("Issues", "1")
      tab.click("Open year")
    }

    propose_by_form(tab, "Bees", "Nature", "", [2028, 2029])
    expect tab.is_visible("It has a place in 2028")
    tab.click("Vote for Bees")
    expect tab.texts(css(".vote")) == ["1"]

    propose_by_form(tab, "Night Mail", "Transport", "1928", [2028])
    expect tab.is_visible("It has a place in 2028") and tab.texts(css(".age")) == ["100 years"]
    tab.click("Plan")
    expect stamps_in(tab, [2028, 2029]) == ["Night Mail", "Bees"]

    propose_by_form(tab, "Chess", "Sport", "", [2028])
    expect tab.is_visible("Crowded out by 1 subject")
    expect tab.texts(css(".rivals a")) == ["Night Mail"]
    expect tab.texts(css(".advice li")) == ["1 more vote would put it ahead of Night Mail."]

    tab.click("Plan")
    expect tab.is_visible("Left out for now") and tab.texts(css(".left-out h3")) == ["Chess"]
    tab.click("How it was made")
    tab.click("Next")
    expect tab.texts(css(".commentary li"))[0]
      == "Bees moves from 2028 to 2029 to make room for Night Mail."

    tab.click("Plan")
    tab.click("Announce…")
    expect tab.texts(css(".alert")) == [
      "This is the last open year that's ticked for Chess, which will miss out.",
      "Announcing 2028 rules out 2027, which can never be planned afterwards.",
    ]
    tab.click("Announce 2028")
    tab.click("Announce it")
    expect tab.address() == "/album" and stamps_in(tab, [2028]) == ["Night Mail"]
    expect tab.count(css(".postmark")) == 1
    expect tab.texts(css(".passed-over li"))
      == ["Chess, with 0 votes, was crowded out by “Night Mail”."]

    tab.click("Plan")
    expect tab.texts(css(".strip h2")) == ["2029"] and stamps_in(tab, [2029]) == ["Bees"]
  })
}
