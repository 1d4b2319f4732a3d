import calls { Edit }
import test_tabs { css }
import server/scenarios { TestClient, becomes_true }
import ./example { bees_owls_and_chess, example_committee, limited_committee }
import ./helpers {
  announce_year, card_of, details_of, joined, proposed, remove_year, secretary_with_years,
  set_limit, stamps_in, vote, withdraw_subject,
}
import ./main { play }
import ./subjects { Details }
import ./years

test "the plan shows each year's stamps, and who crowded out the rest" with scenarios, test_tabs {
  play(() => {
    (_, ann, _) = example_committee()
    tab = ann.open_tab("/")
    expect stamps_in(tab, [2028, 2029, 2030, 2031])
      == ["Night Mail", "Lighthouses", "Bees", "Comets"]
    expect tab.has_text(css("hgroup"), "4 of 5 issues filled.")
    expect tab.texts(css(".strip .vote")) == ["2", "3", "2", "0"]
    expect tab.texts(css(".under small")) == ["Only 2028", "Flexible", "Flexible", "Only 2031"]
    expect tab.has_text(css("#year-2031"), "1 of 2 filled") and tab.count(css(".vacant")) == 1
    expect tab.texts(css(".left-out h3")) == ["Chess", "Owls"]
    expect tab.texts(css(".rivals"))
      == ["Crowded out by Night Mail.", "Crowded out by Lighthouses, Bees and Night Mail."]
  })
}

test "a vote changes the plan for everyone, and a tie goes to the earlier proposal"
    with scenarios, test_tabs {
  play(() => {
    (sue, ann, _) = example_committee()
    (anns, sues) = (ann.open_tab("/"), sue.open_tab("/"))
    anns.click("Vote for Chess")
    expect becomes_true(3s, () => stamps_in(sues, [2028]) == ["Chess"])
    expect sues.texts(css(".left-out h3")) == ["Night Mail", "Owls"]
    expect sues.texts(css(".rivals"))
      == ["Crowded out by Chess.", "Crowded out by Lighthouses, Chess and Bees."]
  })
}

test "the table ranks the subjects, and follows a change to the years" with scenarios, test_tabs {
  play(() => {
    (sue, ann, _) = example_committee()
    remove_year(sue, 2031)
    _ = sue.send(Server.years.resize(2030, Edit.of(1, 2)))
    tab = ann.open_tab("/subjects")
    expect tab.texts(css("tbody td:nth-child(1)"))
      == ["Lighthouses", "Bees", "Night Mail", "Chess", "Owls", "Comets"]
    expect tab.texts(css("tbody td:nth-child(2)")) == ["1", "2", "3", "4", "5", ""]
    expect tab.texts(css("tbody mark")) == ["2029", "2030", "2028", "2030"]
    expect tab.texts(css("tbody .badge")) == [
      "Planned for 2029", "Planned for 2030", "Planned for 2028", "Left out", "Planned for 2030",
      "No open year",
    ]
  })
}

test "a stamp shows its anniversary, and a long list of rivals is cut short"
    with scenarios, test_tabs {
  play(() => {
    sue = secretary_with_years([5])
    _ = sue.send(Server.subjects.propose(Details {
      ..details_of("A", [2028]),
      anniversary_of: 1928,
    }))

    for title in ["B", "C", "D", "E", "F"] { _ = proposed(sue, title, [2028]) }
    tab = sue.open_tab("/")
    expect tab.texts(css(".age"))[0] == "100 years"
    expect tab.texts(css(".rivals")) == ["Crowded out by 5 subjects, the last of them E."]
  })
}

// ## Support earns the earlier year

// The plan's screen has these stamps for 2028, 2029 and 2030, and the replay ends at them.
fn expect_years(member: TestClient, stamps: [Text]) {
  for address in ["/", "/replay?step=99"] {
    expect stamps_in(member.open_tab(address), [2028, 2029, 2030]) == stamps
  }
}

test "a favorite moves to let a subject in, and never just to fill an earlier year"
    with scenarios, test_tabs {
  play(() => {
    (sue, ann) = (secretary_with_years([1, 1, 1]), joined("ann"))
    bees = proposed(ann, "Bees", [2028, 2029])
    _ = proposed(ann, "Chess", [2028, 2030])
    for member in [copy sue, copy ann] { vote(member, "Bees") }
    expect_years(ann, ["Bees", "", "Chess"])
    expect ann.open_tab("/").has_text(
      css("hgroup"),
      "Best supported first, each subject gets the earliest of its years that leaves room for the others that got in.",
    )

    _ = proposed(ann, "Canals", [2028])
    expect_years(ann, ["Canals", "Bees", "Chess"])
    expect ann.open_tab("/subjects/{bees}").texts(css(".shifts li"))
      == ["It moved from 2028 to 2029 to make room for Canals."]

    withdraw_subject(ann, "Canals")
    expect_years(ann, ["Bees", "", "Chess"])
    expect ann.open_tab("/subjects/{bees}").count(css(".shifts li")) == 0
  })
}

test "of two that move aside, the better supported has the earlier year" with scenarios, test_tabs {
  play(() => {
    (sue, ann) = (secretary_with_years([1, 1, 1]), joined("ann"))
    for title in ["Owls", "Bees"] {
      _ = proposed(ann, title, [2028, 2029, 2030])
      vote(ann, title)
    }

    _ = proposed(ann, "Canals", [2028])
    expect_years(ann, ["Canals", "Owls", "Bees"])
    vote(sue, "Bees")
    expect_years(ann, ["Canals", "Bees", "Owls"])
  })
}

test "announcing a year leaves the later ones as they were" with scenarios, test_tabs {
  play(() => {
    sue = secretary_with_years([2, 1, 1])
    members = [copy sue, joined("ann"), joined("bo"), joined("cy")]
    for title in ["Bees", "Owls", "Chess"] { _ = proposed(sue, title, [2028, 2029, 2030]) }
    _ = proposed(sue, "Canals", [2028])
    _ = proposed(sue, "Trams", [2029, 2030])
    for i, title in ["Bees", "Owls", "Chess", "Canals"] {
      for member in members[i..] { vote(member, title) }
    }

    expect_years(sue, ["Bees, Canals", "Owls", "Chess"])
    expect card_of(sue, "Trams").standing == :left_out([1, 2, 3, 4])
    announce_year(sue, 2028)
    expect_years(sue, ["", "Owls", "Chess"])
    expect card_of(sue, "Trams").standing == :left_out([2, 3])
  })
}

test "with no years, only the secretary is asked to open one" with scenarios, test_tabs {
  play(() => {
    (sues, anns) = (secretary_with_years([]).open_tab("/"), joined("ann").open_tab("/"))
    expect anns.is_visible("No years are open for planning.") and not anns.is_visible("Open a year")
    sues.click("Open a year")
    expect sues.address() == "/years"
  })
}

// ## Limits

test "a limit spreads a theme over the years, until it's cleared" with scenarios, test_tabs {
  play(() => {
    (sue, ann) = bees_owls_and_chess()
    expect_years(ann, ["Bees, Owls", "Chess", ""])
    set_limit(sue, 2028, :nature, 5)
    expect_years(ann, ["Bees, Owls", "Chess", ""])

    set_limit(sue, 2028, :nature, 1)
    expect_years(ann, ["Bees, Chess", "Owls", ""])
    expect ann.open_tab("/").texts(css("#year-2028 .limits")) == ["Limits: Nature 1"]

    set_limit(sue, 2028, :nature, none)
    expect_years(ann, ["Bees, Owls", "Chess", ""])
    expect ann.open_tab("/").count(css(".limits")) == 0
  })
}

test "those left out are listed with their themes" with scenarios, test_tabs {
  play(() => {
    (_, ann) = limited_committee()
    tab = ann.open_tab("/")
    expect tab.texts(css(".left-out h3")) == ["Owls", "Trams"]
    expect tab.texts(css(".left-out .theme")) == ["Nature", "Transport"]
  })
}
