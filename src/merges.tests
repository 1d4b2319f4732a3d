// Most of these start from a committee in which Bees and Honeybees have split their votes:
//
//     number  subject    theme      ticks       voters        plan
//     1       Chess      Sport      2028        Ann, Bo, Sue  2028
//     2       Bees       Nature     2028        Ann, Sue      left out
//     3       Honeybees  Science    2028, 2029  Bo, Cy        2029
//     4       Trams      Transport  2029        Cy            left out
//
// Each year has one issue. Bo proposes Honeybees, and Ann the rest.
import tasks
import test_tabs { BrowserTab, css }
import server/scenarios { TestClient, becomes_true, kill, start, wait }
import ./album
import ./cards { Standing }
import ./dossier
import ./example { example_committee }
import ./helpers {
  Loss, announce_year, card_of, change_subject, heading_of, joined, losses_in, merge_into, merge_of,
  proposed, reinstate_subject, secretary_with_years, signed_in, stamps_in, vote, withdraw_subject,
}
import ./main { play }
import ./remarks
import ./subjects
import ./votes

// Returns Sue, who is the secretary, Ann, Bo and Cy.
fn split_committee() -> (TestClient, TestClient, TestClient, TestClient) {
  (sue, ann, bo, cy) = (secretary_with_years([1, 1]), joined("ann"), joined("bo"), joined("cy"))
  _ = proposed(ann, "Chess", [2028], theme: :sport)
  _ = proposed(ann, "Bees", [2028], theme: :nature)
  _ = proposed(bo, "Honeybees", [2028, 2029], theme: :science)
  _ = proposed(ann, "Trams", [2029], theme: :transport)
  for title in ["Chess", "Bees"] {
    vote(ann, title)
    vote(sue, title)
  }

  for title in ["Chess", "Honeybees"] { vote(bo, title) }
  for title in ["Honeybees", "Trams"] { vote(cy, title) }
  (sue, ann, bo, cy)
}

// The same, once Sue has merged Honeybees into Bees.
fn merged_committee() -> (TestClient, TestClient, TestClient, TestClient) {
  (sue, ann, bo, cy) = split_committee()
  merge_into(sue, "Honeybees", "Bees")
  (sue, ann, bo, cy)
}

fn tally(member: TestClient, title: Str) -> (Int, Standing) {
  card = card_of(member, title)
  (card.votes, copy card.standing)
}

test "the kept subject gains the duplicate's votes, and nothing else" with scenarios {
  play(() => {
    (sue, ann, _, _) = split_committee()
    expect tally(ann, "Chess") == (3, :planned(2028))
    expect tally(ann, "Honeybees") == (2, :planned(2029))
    change_subject(sue, 2, it => { it.story = "They pollinate." })
    change_subject(sue, 3, it => { it.anniversary_of = 1853 })
    before = [2, 3].map(number => ann.send(Server.dossier.of(number)).details)

    merge_into(each(copy sue, signed_in("admin")), "Honeybees", "Bees")
    expect ann.send(Server.cards.all()).map(it => (it.number, it.rank, it.votes, copy it.standing))
      == [
        (2, some(1), 4, :planned(2028)),
        (1, some(2), 3, :left_out([2])),
        (4, some(3), 1, :planned(2029)),
        (3, none, 0, :merged(2)),
      ]
    expect [2, 3].map(number => ann.send(Server.dossier.of(number)).details) == before
    expect card_of(ann, "Bees").proposer == "ann"
  })
}

test "a vote that was moved can be taken back and cast again, and outlasts a restart"
    with scenarios {
  play(() => {
    (_, _, bo, _) = merged_committee()
    expect card_of(bo, "Bees").has_my_vote
    vote(bo, "Bees", is_for: false)
    expect tally(bo, "Bees") == (3, :left_out([1])) and tally(bo, "Chess") == (3, :planned(2028))
    vote(bo, "Bees")
    expect tally(bo, "Bees") == (4, :planned(2028))

    before = bo.send(Server.cards.all())
    kill()
    start([])
    expect bo.send(Server.cards.all()) == before
  })
}

test "a member who was for both has one vote, and takes it back at one go" with scenarios {
  play(() => {
    (sue, ann, _, _) = split_committee()
    vote(ann, "Honeybees")
    merge_into(sue, "Honeybees", "Bees")
    expect card_of(ann, "Bees").votes == 4
    vote(ann, "Bees", is_for: false)
    expect card_of(ann, "Bees").votes == 3 and not card_of(ann, "Bees").has_my_vote
  })
}

test "a merged duplicate can't be voted for or changed, and its title is free" with scenarios {
  play(() => {
    (sue, _, bo, _) = merged_committee()
    (member, heading) = (each(copy sue, copy bo), heading_of(sue, "Honeybees"))
    reason = "“Honeybees” has been merged into “Bees”."
    for is_for in [true, false] {
      expect vote(member, "Honeybees", is_for: is_for) fails e and e.message == reason
    }

    expect change_subject(member, 3, it => { it.story = "Sweet." }) fails e and e.message == reason
    expect member.send(Server.subjects.withdraw(heading)) fails e and e.message == reason
    expect member.send(Server.subjects.reinstate(heading)) fails e and e.message == reason

    change_subject(sue, 2, it => { it.title = "Honeybees" })
    expect sue.send(Server.cards.all()).filter(it => it.title == "Honeybees").map(it => it.number)
      == [2, 3]
  })
}

test "the kept subject can be merged in its turn, which locks the next one's title and theme"
    with scenarios {
  play(() => {
    ((sue, _, _, cy), di) = (merged_committee(), joined("di"))
    pollinators = proposed(di, "Pollinators", [2029], theme: :nature)
    vote(di, "Pollinators")
    merge_into(sue, "Bees", "Pollinators")
    expect tally(di, "Pollinators") == (5, :planned(2029))
    expect tally(di, "Chess") == (3, :planned(2028))
    expect tally(di, "Trams") == (1, :left_out([pollinators]))

    expect change_subject(di, pollinators, it => { it.title = "Wasps" }) fails e
      and e.message == "Others have voted for it, so ask the secretary to rename it."
    expect change_subject(di, pollinators, it => { it.theme = :arts }) fails e
      and e.message == "Others have voted for it, so ask the secretary to change its theme."
    vote(cy, "Pollinators", is_for: false)
    expect card_of(di, "Pollinators").votes == 4
  })
}

test "a merge that isn't allowed is refused, and changes nothing" with scenarios {
  play(() => {
    (sue, ann, _, _) = merged_committee()
    _ = proposed(ann, "Owls", [2028])
    vote(ann, "Owls")
    withdraw_subject(ann, "Owls")
    before = ann.send(Server.cards.all())

    expect merge_into(ann, "Trams", "Chess") fails e
      and e.message == "Only the secretary can merge subjects."
    for (duplicate, kept, reason) in [
      ("Chess", "Chess", "A subject can't be merged into itself."),
      ("Chess", "Honeybees", "“Honeybees” has been merged into “Bees”."),
      ("Honeybees", "Chess", "“Honeybees” has been merged into “Bees”."),
      ("Bees", "Honeybees", "“Honeybees” has been merged into “Bees”."),
      ("Chess", "Owls", "That subject has been withdrawn."),
      ("Owls", "Chess", "That subject has been withdrawn."),
    ] {
      expect merge_into(sue, duplicate, kept) fails e and e.message == reason
    }

    expect ann.send(Server.cards.all()) == before
  })
}

test "a merge is stopped by a new title, and not by another edit or a vote" with scenarios {
  play(() => {
    (sue, ann, _, _) = merged_committee()
    (seen, number) = (merge_of(sue, "Trams", "Chess"), each(1, 4))
    change_subject(signed_in("admin"), number, it => { it.title = "Canals" })
    before = ann.send(Server.cards.all())
    expect sue.send(Server.merges.merge(seen)) fails e and e.message.contains("been renamed")
    expect ann.send(Server.cards.all()) == before

    change_subject(sue, number, it => {
      it.title = if number == 1 { "Chess" } else { "Trams" }
      it.theme = :arts
    })

    vote(ann, "Trams")
    sue.send(Server.merges.merge(seen))
    expect tally(ann, "Chess") == (4, :planned(2028))
  })
}

test "the kept subject is announced with all its votes, and then takes no part in a merge"
    with scenarios {
  play(() => {
    (sue, ann, _, _) = merged_committee()
    announce_year(sue, 2028)
    expect tally(ann, "Bees") == (4, :announced(2028))
    album = ann.send(Server.album.all())
    expect losses_in(album, album.years[0])
      == [Loss { subject: Heading { number: 1, title: "Chess" }, votes: 3, rivals: ["Bees"] }]
    for (duplicate, kept) in [("Trams", "Bees"), ("Bees", "Trams")] {
      expect merge_into(sue, duplicate, kept) fails e
        and e.message == "That subject has been announced, so it's final."
    }

    // Chess has no open year now. Merging it leaves the album as it was.
    merge_into(sue, "Chess", "Trams")
    expect tally(ann, "Trams") == (4, :planned(2029))
    expect ann.send(Server.album.all()) == album
  })
}

test "a vote that races a merge is either moved or refused" with scenarios {
  play(() => {
    (sue, _, _, _) = split_committee()
    (seen, late) = (merge_of(sue, "Honeybees", "Bees"), ["di", "ed"].map(name => joined(name)))
    merge_at = each(0, 1, 2)
    accepted = tasks.map([0, 1, 2], turn => {
      if turn == merge_at {
        sue.send(Server.merges.merge(seen))
        return false
      }

      late[turn - Int(turn > merge_at)].send(Server.votes.set(3, "Honeybees", true)) catch e {
        expect e.message == "“Honeybees” has been merged into “Bees”."
        return false
      }

      true
    })

    expect card_of(sue, "Bees").votes == 4 + accepted.count(it => it)
    expect card_of(sue, "Honeybees").votes == 0
  })
}

test "of two opposite merges at the same moment, just one is made" with scenarios {
  play(() => {
    (sue, _, _, _) = split_committee()
    attempts = [
      (copy sue, merge_of(sue, "Honeybees", "Bees")),
      (signed_in("admin"), merge_of(sue, "Bees", "Honeybees")),
    ]
    made = tasks.map(attempts, ((staff, seen)) => {
      staff.send(Server.merges.merge(seen)) catch e {
        expect e.kind is :forbidden
        return false
      }

      true
    })

    expect made.count(it => it) == 1
    expect ["Bees", "Honeybees"].map(title => card_of(sue, title).votes)
      == made.map(is_kept => if is_kept { 4 } else { 0 })
  })
}

// ## In the example committee

test "withdrawing the kept subject doesn't bring the duplicate back" with scenarios {
  play(() => {
    (sue, ann, bo) = example_committee()
    merge_into(sue, "Chess", "Bees")
    withdraw_subject(ann, "Bees")
    expect tally(ann, "Chess") == (0, :merged(2))
    expect card_of(ann, "Owls").standing == :planned(2030)

    reinstate_subject(sue, "Bees")
    expect card_of(bo, "Bees").votes == 3 and card_of(bo, "Bees").has_my_vote
  })
}

test "a subject with no open year can be kept, and gains none of the duplicate's ticks"
    with scenarios {
  play(() => {
    (sue, _, bo) = example_committee()
    announce_year(sue, 2028)
    merge_into(sue, "Comets", "Chess")
    expect card_of(bo, "Chess").standing == :no_open_year
    change_subject(bo, 1, it => it.years.push(2031))
    expect card_of(bo, "Chess").standing == :planned(2031)
  })
}

test "a refused vote names the subject that was kept, even once that's merged too" with scenarios {
  play(() => {
    (sue, ann, _) = example_committee()
    merge_into(sue, "Chess", "Owls")
    merge_into(sue, "Owls", "Bees")
    expect vote(ann, "Chess") fails e and e.message == "“Chess” has been merged into “Owls”."
  })
}

// ## The screens

// Leaves the confirmation open.
fn choose_to_keep(tab: BrowserTab, title: Str) {
  tab.click("Merge…")
  tab.type("Subject to keep", title)
  tab.click(css("[role=option]", text: title))
  tab.click("Continue")
}

test "the secretary merges a duplicate from its screen, and the plan follows"
    with scenarios, test_tabs {
  play(() => {
    (sue, ann, bo, _) = split_committee()
    (tab, plan) = (sue.open_tab("/subjects/3"), bo.open_tab("/"))
    choose_to_keep(tab, "Bees")
    expect tab.is_visible("Merge “Honeybees” into “Bees”?")
    expect tab.is_visible(
      "“Bees” is kept, with its own theme, years and story, and gains the votes for “Honeybees”, which leaves the ranking. This can't be undone."
    )
    tab.click("Cancel")
    expect card_of(ann, "Honeybees").votes == 2

    choose_to_keep(tab, "Bees")
    tab.click("Merge them")
    expect tab.is_visible("It has been merged") and tab.count(css(".actions > *")) == 0
    expect becomes_true(3s, () => stamps_in(plan, [2028, 2029]) == ["Bees", "Trams"])
    expect plan.texts(css(".strip .vote")) == ["4", "1"]
    expect plan.attribute("Vote for Bees", "aria-pressed") == "true"
    expect plan.texts(css(".left-out h3, .left-out .theme, .rivals"))
      == ["Chess", "Sport", "Crowded out by Bees."]
    plan.click("Chess")
    expect plan.texts(css(".advice li"))
      == ["1 more vote would put it ahead of Bees.", "Ticking 2029 would give it a place."]
    expect ann.open_tab("/replay").is_visible("Step 1 of 3")

    announce_year(sue, 2028)
    album = ann.open_tab("/album")
    expect stamps_in(album, [2028]) == ["Bees"] and album.is_visible("4 votes")
    expect album.texts(css(".passed-over li"))
      == ["Chess, with 3 votes, was crowded out by “Bees”."]
  })
}

test "only the secretary is offered a merge, and only into others under consideration"
    with scenarios, test_tabs {
  play(() => {
    (sue, ann, _, _) = merged_committee()
    for title in ["Owls", "Canals", "Ferns"] { _ = proposed(ann, title, [2029]) }
    withdraw_subject(ann, "Owls")
    announce_year(sue, 2028)
    expect not ann.open_tab("/subjects/6").is_visible("Merge…")
    for number in [2, 3, 5] {
      expect not sue.open_tab("/subjects/{number}").is_visible("Merge…")
    }

    tab = sue.open_tab("/subjects/6")
    tab.click("Merge…")
    tab.press_in("Subject to keep", "arrowdown")
    expect tab.texts(css("[role=option]")) == ["Chess", "Ferns", "Trams"]
    tab.type("Subject to keep", "Owls")
    tab.click("Continue")
    expect tab.is_visible("Choose one of the options.") and not tab.is_visible("Merge them")
  })
}

test "a title can be chosen even if more than a hundred others contain it"
    with scenarios, test_tabs {
  play(() => {
    sue = secretary_with_years([1])
    for i in 0..102 { _ = proposed(sue, "{i} Bees", [2028]) }
    kept = proposed(sue, "Bees", [2028])
    tab = sue.open_tab("/subjects/1")
    choose_to_keep(tab, "Bees")
    tab.click("Merge them")
    expect card_of(sue, "0 Bees").standing == :merged(kept)
  })
}

test "a duplicate stays in the list with its story and discussion, and the screens link up"
    with scenarios, test_tabs {
  play(() => {
    (sue, ann, bo, cy) = split_committee()
    change_subject(bo, 3, it => { it.story = "They dance." })
    cy.send(Server.remarks.add(3, "Count me in."))
    merge_into(sue, "Honeybees", "Bees")
    tab = ann.open_tab("/subjects")
    expect tab.texts(css("tbody tr:last-child td"))
      == ["Honeybees", "", "Merged", "", "Science", "bo", "0"]
    tab.click("Honeybees")
    expect tab.texts(css(".story, .remark p")) == ["They dance.", "Count me in."]
    expect tab.is_disabled("Vote for Honeybees")
    tab.click("Bees")
    expect tab.address() == "/subjects/2" and tab.count(css(".story, .remark")) == 0
    expect tab.texts(css(".duplicates")) == ["Honeybees was merged into it."]
    tab.click("Honeybees")
    expect tab.address() == "/subjects/3"

    for title in ["Bees", "Trams"] { merge_into(sue, title, "Chess") }
    tab.visit("/subjects/2")
    expect tab.texts(css(".verdict p"))
      == ["It was a duplicate of Chess, and its votes went there.", "Honeybees was merged into it."]
    tab.click("Chess")
    expect tab.texts(css(".duplicates")) == ["Bees and Trams were merged into it."]
  })
}

test "a vote from a screen that was opened before the merge is told where to go"
    with scenarios, test_tabs {
  play(() => {
    (sue, _, _, _) = split_committee()
    tab = joined("di").open_tab(each("/", "/subjects", "/subjects/3"))
    tab.set_network(:late_request(5s))
    tab.click("Vote for Honeybees")
    merge_into(sue, "Honeybees", "Bees")
    expect becomes_true(10s, () => {
      tab.screen().contains("“Honeybees” has been merged into “Bees”.")
    })

    wait(10s)  // The page has sent it again, and the first copy is still on its way.
    expect card_of(sue, "Bees").votes == 4
  })
}

test "a rename while the secretary is confirming stops the merge" with scenarios, test_tabs {
  play(() => {
    (sue, _, _, _) = merged_committee()
    (tab, number) = (sue.open_tab("/subjects/4"), each(1, 4))
    choose_to_keep(tab, "Chess")
    change_subject(signed_in("admin"), number, it => { it.title = "Canals" })
    before = sue.send(Server.cards.all())
    wait(each(0s, 3s))
    tab.click("Merge them")
    expect tab.screen().contains("One of the two has just been renamed, so nothing was merged.")
    expect sue.send(Server.cards.all()) == before

    wait(3s)
    kept = if number == 1 { "Canals" } else { "Chess" }
    choose_to_keep(tab, kept)
    tab.click("Merge them")
    expect card_of(sue, kept).votes == 4
  })
}

test "nothing is merged if either is withdrawn while the secretary is confirming"
    with scenarios, test_tabs {
  play(() => {
    (sue, ann, _, _) = split_committee()
    (tab, title) = (sue.open_tab("/subjects/4"), each("Trams", "Chess"))
    choose_to_keep(tab, "Chess")
    ann.send(Server.subjects.withdraw(heading_of(ann, title)))
    before = ann.send(Server.cards.all())
    wait(3s)
    tab.click("Merge them")
    expect tab.screen().contains("That subject has been withdrawn.")
    expect ann.send(Server.cards.all()) == before
  })
}

test "a merge whose reply is lost is made once, and isn't reported as refused"
    with scenarios, test_tabs {
  play(() => {
    (sue, _, _, _) = split_committee()
    tab = sue.open_tab("/subjects/3")
    choose_to_keep(tab, "Bees")
    tab.set_network(:lost_reply(1))
    tab.click("Merge them")
    expect becomes_true(10s, () => tab.is_visible("It has been merged"))
    wait(5s)
    expect card_of(sue, "Bees").votes == 4 and not tab.screen().contains("has been merged into")
  })
}
