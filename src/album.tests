import test_tabs { css }
import server/scenarios { kill, start, wait }
import ./example { example_committee, limited_committee }
import ./helpers {
  Loss, announce_year, change_subject, joined, losses_in, proposed, secretary_with_years, set_limit,
  vote,
}
import ./main { play }
import ./rows { Heading }

test "the record keeps who lost that year, and to whom, as it stood" with scenarios {
  play(() => {
    (sue, ann, bo) = example_committee()
    announce_year(sue, 2028)
    change_subject(bo, 1, it => { it.title = "Checkers" })
    vote(ann, "Checkers")
    album = bo.send(Server.album.all())
    expect losses_in(album, album.years[0])
      == [Loss { subject: Heading { number: 1, title: "Chess" }, votes: 1, rivals: ["Night Mail"] }]
  })
}

test "the album says who announced a year, and each loser's votes" with scenarios, test_tabs {
  play(() => {
    (sue, ann) = (secretary_with_years([2, 1]), joined("ann"))
    for title in ["A", "B", "C"] { _ = proposed(ann, title, [2028]) }
    _ = proposed(ann, "D", [2029])
    _ = proposed(ann, "E", [2028, 2029])
    tab = sue.open_tab("/years/2028/announce")
    expect tab.texts(css(".alert a")) == ["C"] and tab.count(css(".postmark")) == 0

    // This reorders the year's subjects, which isn't a reason to stop the secretary.
    vote(ann, "B")
    wait(3s)
    tab.click("Announce 2028")
    tab.click("Announce it")
    expect tab.is_visible("Announced on Mar 1, 2027 by sue") and tab.count(css(".postmark")) == 2
    expect tab.texts(css(".passed-over li")) == [
      "C, with 0 votes, was crowded out by “B” and “A”.",
      "E, with 0 votes, was crowded out by “B”, “A” and “D”.",
    ]
  })
}

test "the album counts a long list of rivals, and the loser's screen keeps their names"
    with scenarios, test_tabs {
  play(() => {
    sue = secretary_with_years([12, 1, 1])
    for i in 0..12 { _ = proposed(sue, "S{i}", [2028]) }
    _ = proposed(sue, "Bees", [2029])
    _ = proposed(sue, "Chess", [2028])
    owls = proposed(sue, "Owls", [2028, 2029])
    announce_year(sue, 2028)

    // None of this alters the record.
    change_subject(sue, 13, it => { it.title = "Wasps" })
    change_subject(sue, owls, it => { it.years = [2030] })
    for year in [2029, 2030] { announce_year(sue, year) }

    eleven = List.filled_by(11, i => "“S{i}”").join(", ")
    tab = sue.open_tab("/album")
    expect tab.texts(css(".passed-over li")) == [
      "Chess, with 0 votes, was crowded out by {eleven} and “S11”.",
      "Owls, with 0 votes, was crowded out by 13 subjects.",
    ]

    tab.click("13 subjects")
    expect tab.texts(css(".closed-year"))
      == ["When 2028 was announced, it was crowded out by {eleven}, “S11” and “Bees”."]
  })
}

test "the album keeps a year's limits, and who met one, as it stood" with scenarios, test_tabs {
  play(() => {
    (sue, ann) = limited_committee()
    set_limit(sue, 2028, :sport, 1)
    announce_year(sue, 2028)
    met = "crowded out by “Ferns”. Its theme had reached that year's limit of 1 Nature subject."
    for stage in ["as announced", "relabeled", "restarted"] {
      if stage == "relabeled" {
        change_subject(sue, 4, it => { it.theme = :arts })
      }

      if stage == "restarted" {
        kill()
        start([])
      }

      tab = ann.open_tab("/album")
      expect tab.texts(css("#year-2028 .limits")) == ["Limits: Nature 1 Sport 1"]
      expect tab.texts(css(".passed-over li")) == ["Owls, with 1 vote, was {met}"]
      tab.visit("/subjects/4")
      expect tab.texts(css(".closed-year")) == ["When 2028 was announced, it was {met}"]
      tab.close()
    }

    // Trams only meets a full year.
    set_limit(sue, 2030, :transport, 1)
    for year in [2029, 2030] { announce_year(sue, year) }
    expect ann.open_tab("/album").texts(css("#year-2030 .passed-over li"))
      == ["Trams, with 0 votes, was crowded out by “Chess”."]
  })
}
