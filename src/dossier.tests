import test_tabs { css }
import server/scenarios
import ./example { bees_owls_and_chess, example_committee, limited_committee }
import ./helpers { change_subject, proposed, set_limit, stamps_in }
import ./main { play }

test "a loser's screen names its rivals, and what would get it in" with scenarios, test_tabs {
  play(() => {
    (_, ann, _) = example_committee()
    tab = ann.open_tab("/")
    tab.click("Owls")
    expect tab.texts(css(".facts > *")) == ["0", "Left out", "Rank 6", "2030"]
    expect tab.is_visible("Crowded out by 3 subjects")
    expect tab.texts(css(".obstacles li")) == ["2030 is full."]
    expect tab.has_text(css(".verdict"), "Every issue in 2028, 2029 and 2030 is taken")
    expect tab.texts(css(".rivals a")) == ["Lighthouses", "Bees", "Night Mail"]
    expect tab.texts(css(".rivals small")) == ["3 votes", "2 votes", "2 votes"]
    expect tab.texts(css(".rivals mark")) == ["2029", "2030", "2028"]
    expect tab.texts(css(".advice li"))
      == ["3 more votes would put it ahead of Night Mail.", "Ticking 2031 would give it a place."]
  })
}

test "an earlier proposal only has to draw level, and a later one is told of the tie"
    with scenarios, test_tabs {
  play(() => {
    (_, ann, _) = example_committee()
    tab = ann.open_tab("/subjects/1")
    expect tab.is_visible("History · Proposal 1, by bo on Mar 1, 2027")
    expect tab.texts(css(".advice li"))[0] == "1 more vote would put it ahead of Night Mail."
    tab.click("Vote for Chess")
    expect tab.is_visible("It has a place in 2028")
    tab.visit("/subjects/3")
    expect tab.texts(css(".rivals small")) == ["2 votes, and proposed earlier"]
  })
}

test "a flexible subject's screen says whom it moved for" with scenarios, test_tabs {
  play(() => {
    (_, ann, _) = example_committee()
    tab = ann.open_tab("/subjects/2")
    expect tab.is_visible("It has a place in 2030")
    expect tab.texts(css(".shifts li")) == [
      "It moved from 2029 to 2030 to make room for Lighthouses, which ranks higher and was moved to let in Night Mail.",
    ]
    tab.visit("/subjects/3")
    expect tab.count(css(".shifts li")) == 0
    tab.visit("/subjects/7")
    expect tab.is_visible("There's no such subject.")
  })
}

// ## Limits

test "a favorite moves for another of its theme, until its other year is limited too"
    with scenarios, test_tabs {
  play(() => {
    (sue, ann) = bees_owls_and_chess()
    set_limit(sue, 2028, :nature, 1)
    ferns = proposed(ann, "Ferns", [2028], theme: :nature)
    expect stamps_in(ann.open_tab("/"), [2028, 2029]) == ["Chess, Ferns", "Bees, Owls"]
    expect ann.open_tab("/subjects/1").texts(css(".shifts li")) == [
      "It moved from 2028 to 2029 to make room for Ferns. It had to leave 2028 because of that year's limit of 1 Nature subject.",
    ]

    set_limit(sue, 2029, :nature, 1)
    tab = ann.open_tab("/")
    expect stamps_in(tab, [2028, 2029]) == ["Bees, Chess", "Owls"]
    expect tab.has_text(css("#year-2029"), "1 of 2 filled")
    tab.visit("/subjects/{ferns}")
    expect tab.texts(css(".rivals a")) == ["Bees", "Owls"]
    expect tab.texts(css(".obstacles li")) == ["2028 has reached its limit of 1 Nature subject."]
    expect tab.texts(css(".advice li")) == ["3 more votes would put it ahead of Owls."]
  })
}

test "a loser's screen says whether a limit or a full year is in its way"
    with scenarios, test_tabs {
  play(() => {
    (sue, ann) = limited_committee()
    tab = ann.open_tab("/")
    expect stamps_in(tab, [2028, 2029, 2030]) == ["Ferns", "Bees", "Chess"]
    expect tab.has_text(css("#year-2028"), "1 of 2 filled")

    tab.visit("/subjects/4")
    expect tab.texts(css(".rivals a")) == ["Ferns"]
    expect tab.texts(css(".obstacles li")) == ["2028 has reached its limit of 1 Nature subject."]
    expect tab.texts(css(".advice li")) == ["2 more votes would put it ahead of Ferns."]

    tab.visit("/subjects/5")
    expect tab.texts(css(".rivals a")) == ["Bees", "Chess", "Ferns"]
    expect tab.texts(css(".obstacles li")) == ["2030 is full."]
    expect tab.texts(css(".verdict p")) == [
      "Within the issues and the limits, no rearrangement makes room for it unless it replaces a better-supported subject below.",
    ]
    expect tab.texts(css(".advice li"))
      == ["3 more votes would put it ahead of Ferns.", "Ticking 2028 would give it a place."]

    // Only the secretary can take Owls out of the limit's way, since Bo has voted for it.
    expect change_subject(ann, 4, it => { it.theme = :arts }) fails e and e.kind is :invalid
    change_subject(sue, 4, it => { it.theme = :arts })
    expect stamps_in(ann.open_tab("/"), [2028]) == ["Ferns, Owls"]
  })
}
