import test_tabs { css }
import server/scenarios
import ./example { committee_with, example_committee }
import ./helpers { joined, proposed, secretary_with_years, set_limit, stamps_in }
import ./main { play }

const all_years = [2028, 2029, 2030, 2031]

test "a member steps through the making of the plan" with scenarios, test_tabs {
  play(() => {
    (_, ann, _) = example_committee()
    tab = ann.open_tab("/")
    tab.click("How it was made")
    expect tab.is_visible("Step 1 of 6") and tab.is_visible("3 votes, ticked for 2028 and 2029")
    expect stamps_in(tab, all_years) == ["Lighthouses", "", "", ""]
    tab.click("Next")
    expect stamps_in(tab, all_years) == ["Lighthouses", "Bees", "", ""]

    tab.click("Next")
    expect tab.texts(css(".commentary li")) == [
      "Bees moves from 2029 to 2030 to make room for Lighthouses, which ranks higher.",
      "Lighthouses moves from 2028 to 2029 to make room for Night Mail.",
      "Night Mail takes a place in 2028.",
    ]
    expect stamps_in(tab, all_years) == ["Night Mail", "Lighthouses", "Bees", ""]
    expect tab.texts(css(".tag")) == ["New", "From 2028", "From 2029"]

    tab.type("Step", "5")
    tab.click("Back")
    expect tab.texts(css(".commentary li"))
      == ["No move makes room. It's crowded out by Night Mail."]
    expect tab.count(css(".tag")) == 0
  })
}

test "a subject takes an earlier year that a favorite has had to leave" with scenarios, test_tabs {
  play(() => {
    sue = secretary_with_years([1, 1, 1])
    bees = proposed(sue, "Bees", [2028, 2030])
    owls = proposed(sue, "Owls", [2028, 2029])
    _ = proposed(sue, "Canals", [2028, 2029])
    tab = sue.open_tab("/replay?step=3")
    expect tab.texts(css(".commentary li")) == [
      "Bees moves from 2028 to 2030 to make room for Canals.",
      "Owls moves up from 2029 to 2028, where a place has come free.",
      "Canals takes a place in 2029.",
    ]

    tab.visit("/subjects/{bees}")
    expect tab.texts(css(".shifts li")) == ["It moved from 2028 to 2030 to make room for Canals."]
    tab.visit("/subjects/{owls}")
    expect tab.texts(css(".shifts li"))
      == ["It moved up from 2029 to 2028, where a place came free as room was made for Canals."]
  })
}

test "of a chain of moves, only the one that a limit forced names it" with scenarios, test_tabs {
  play(() => {
    (sue, ann) = committee_with(
      [2, 1, 1],
      [
        ("Bees", :nature, 3, [2028, 2029]),
        ("Chess", :sport, 2, [2028, 2030]),
        ("Canals", :transport, 1, [2028, 2029]),
      ],
    )
    set_limit(sue, 2028, :nature, 1)
    expect stamps_in(ann.open_tab("/"), all_years) == ["Bees, Chess", "Canals", "", ""]

    _ = proposed(ann, "Ferns", [2028], theme: :nature)
    expect stamps_in(ann.open_tab("/"), all_years) == ["Canals, Ferns", "Bees", "Chess", ""]
    tab = ann.open_tab("/replay?step=4")
    expect stamps_in(tab, all_years) == ["Canals, Ferns", "Bees", "Chess", ""]
    expect tab.texts(css("#year-2028 .limits")) == ["Limits: Nature 1"]
    expect tab.texts(css(".commentary li")) == [
      "Chess moves from 2028 to 2030 to make room for Bees, which ranks higher.",
      "Canals moves up from 2029 to 2028, where a place has come free.",
      "Bees moves from 2028 to 2029 to make room for Ferns. It had to leave 2028 because of that year's limit of 1 Nature subject.",
      "Ferns takes a place in 2028.",
    ]
  })
}

test "a limit can force a subject into an earlier year" with scenarios, test_tabs {
  play(() => {
    (sue, ann) = committee_with(
      [1, 2],
      [
        ("Chess", :sport, 2, [2028, 2029]),
        ("Bees", :nature, 1, [2028, 2029]),
        ("Ferns", :nature, 0, [2029]),
      ],
    )
    set_limit(sue, 2029, :nature, 1)
    expect ann.open_tab("/replay?step=3").texts(css(".commentary li")) == [
      "Chess moves from 2028 to 2029 to make room for Ferns.",
      "Bees moves up from 2029 to 2028, where a place has come free. It had to leave 2029 because of that year's limit of 1 Nature subject.",
      "Ferns takes a place in 2029.",
    ]
  })
}

test "a step that's out of range shows the nearest, and no subjects shows none"
    with scenarios, test_tabs {
  play(() => {
    tab = joined("cy").open_tab("/replay")
    expect tab.is_visible("No subjects are competing for a year yet.")
    _ = example_committee()
    tab.visit("/replay?step=-3")
    expect tab.is_visible("Step 1 of 6")
    tab.visit("/replay?step=99")
    expect stamps_in(tab, all_years) == ["Night Mail", "Lighthouses", "Bees", "Comets"]
  })
}
