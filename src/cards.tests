import calls { Edit, Seen }
import test_tabs { BrowserTab, css }
import server/scenarios { becomes_true }
import ./account { joined }
import ./example { example_committee }
import ./main { play }
import ./subjects { Details, details_of, proposed }
import ./years { secretary_with_years }

// The titles on each year's stamps.
pub fn stamps_in(tab: BrowserTab, years: [Int]) -> List<Text> {
  years.map(year => tab.texts(css("#year-{year} .caption")).join(", "))
}

test "the plan shows each year's stamps, and who crowded out the rest" with scenarios, test_tabs {
  play(() => {
    (_, ann, _) = example_committee()
    tab = ann.open_tab("/")
    expect stamps_in(tab, [2028, 2029, 2030, 2031])
      == ["Night Mail", "Lighthouses", "Bees", "Comets"]
    expect tab.has_text(css("hgroup"), "4 of 5 issues filled.")
    expect tab.texts(css(".strip .vote")) == ["2", "3", "2", "0"]
    expect tab.texts(css(".under small")) == ["Only 2028", "Flexible", "Flexible", "Only 2031"]
    expect tab.has_text(css("#year-2031"), "1 of 2 filled") and tab.count(css(".vacant")) == 1
    expect tab.texts(css(".left-out h3")) == ["Chess", "Owls"]
    expect tab.texts(css(".rivals"))
      == ["Crowded out by Night Mail.", "Crowded out by Lighthouses, Bees and Night Mail."]
  })
}

test "a vote changes the plan for everyone, and a tie goes to the earlier proposal"
    with scenarios, test_tabs {
  play(() => {
    (sue, ann, _) = example_committee()
    (anns, sues) = (ann.open_tab("/"), sue.open_tab("/"))
    anns.click("Vote for Chess")
    expect becomes_true(3s, () => stamps_in(sues, [2028]) == ["Chess"])
    expect sues.texts(css(".left-out h3")) == ["Night Mail", "Owls"]
    expect sues.texts(css(".rivals"))
      == ["Crowded out by Chess.", "Crowded out by Lighthouses, Chess and Bees."]
  })
}

test "the table ranks the subjects, and follows a change to the years" with scenarios, test_tabs {
  play(() => {
    (sue, ann, _) = example_committee()
    sue.send(Server.years.remove(Seen.of(sue.send(Server.years.list())[3])))
    _ = sue.send(Server.years.resize(2030, Edit.of(1, 2)))
    tab = ann.open_tab("/subjects")
    expect tab.texts(css("tbody td:nth-child(1)"))
      == ["Lighthouses", "Bees", "Night Mail", "Chess", "Owls", "Comets"]
    expect tab.texts(css("tbody td:nth-child(2)")) == ["1", "2", "3", "4", "5", ""]
    expect tab.texts(css("tbody mark")) == ["2029", "2030", "2028", "2030"]
    expect tab.texts(css("tbody .badge")) == [
      "Planned for 2029", "Planned for 2030", "Planned for 2028", "Left out", "Planned for 2030",
      "No open year",
    ]
  })
}

test "a stamp shows its anniversary, and a long list of rivals is cut short"
    with scenarios, test_tabs {
  play(() => {
    sue = secretary_with_years([5])
    _ = sue.send(Server.subjects.propose(Details {
      ..details_of("A", [2028]),
      anniversary_of: 1928,
    }))

    for title in ["B", "C", "D", "E", "F"] { _ = proposed(sue, title, [2028]) }
    tab = sue.open_tab("/")
    expect tab.texts(css(".age"))[0] == "100 years"
    expect tab.texts(css(".rivals")) == ["Crowded out by 5 subjects, the last of them E."]
  })
}

test "with no years, only the secretary is asked to open one" with scenarios, test_tabs {
  play(() => {
    (sues, anns) = (secretary_with_years([]).open_tab("/"), joined("ann").open_tab("/"))
    expect anns.is_visible("No years are open for planning.") and not anns.is_visible("Open a year")
    sues.click("Open a year")
    expect sues.address() == "/years"
  })
}
