import test_tabs { css }
import server/scenarios
import ./example { example_committee }
import ./main { play }

test "a loser's screen names its rivals, and what would get it in" with scenarios, test_tabs {
  play(() => {
    (_, ann, _) = example_committee()
    tab = ann.open_tab("/")
    tab.click("Owls")
    expect tab.texts(css(".facts > *")) == ["0", "Left out", "Rank 6", "2030"]
    expect tab.is_visible("Crowded out by 3 subjects")
    expect tab.has_text(css(".verdict"), "Every issue in 2028, 2029 and 2030 is taken")
    expect tab.texts(css(".rivals a")) == ["Lighthouses", "Bees", "Night Mail"]
    expect tab.texts(css(".rivals small")) == ["3 votes", "2 votes", "2 votes"]
    expect tab.texts(css(".rivals mark")) == ["2029", "2030", "2028"]
    expect tab.texts(css(".advice li"))
      == ["3 more votes would put it ahead of Night Mail.", "Ticking 2031 would give it a place."]
  })
}

test "an earlier proposal only has to draw level, and a later one is told of the tie"
    with scenarios, test_tabs {
  play(() => {
    (_, ann, _) = example_committee()
    tab = ann.open_tab("/subjects/1")
    expect tab.is_visible("History · Proposal 1, by bo on Mar 1, 2027")
    expect tab.texts(css(".advice li"))[0] == "1 more vote would put it ahead of Night Mail."
    tab.click("Vote for Chess")
    expect tab.is_visible("It has a place in 2028")
    tab.visit("/subjects/3")
    expect tab.texts(css(".rivals small")) == ["2 votes, and proposed earlier"]
  })
}

test "a flexible subject's screen says whom it moved for" with scenarios, test_tabs {
  play(() => {
    (_, ann, _) = example_committee()
    tab = ann.open_tab("/subjects/2")
    expect tab.is_visible("It has a place in 2030")
    expect tab.texts(css(".shifts li")) == [
      "It moved from 2029 to 2030 to make room for Lighthouses, which ranks higher and was moved to let in Night Mail.",
    ]
    tab.visit("/subjects/3")
    expect tab.count(css(".shifts li")) == 0
    tab.visit("/subjects/7")
    expect tab.is_visible("There's no such subject.")
  })
}
