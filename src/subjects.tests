import tasks
import test_tabs { css }
import server/scenarios { TestClient, kill, start, wait }
import ./cards
import ./dossier
import ./example { example_committee }
import ./helpers {
  announce_year, card_of, change_subject, details_of, joined, proposed, reinstate_subject,
  remove_year, secretary_with_years, signed_in, vote, withdraw_subject,
}
import ./main { play }
import ./years

test "a member proposes a subject, and is told what's missing" with scenarios, test_tabs {
  play(() => {
    _ = secretary_with_years([1, 1, 1])
    tab = joined("ann").open_tab("/subjects")
    expect tab.is_visible("Nobody has proposed a subject yet.")
    tab.click("Propose a subject")
    tab.type("Title", "Night Mail")
    tab.type("Theme", "History")
    tab.type("Anniversary of (optional)", "1929")
    expect tab.texts(css(".year-choices small")) == ["99 years", "100 years", "101 years"]
    tab.click("Propose")
    expect tab.is_visible("Tick at least one year.")
    tab.click("2030")
    tab.click("2028")
    expect tab.texts(css(".preview .age")) == ["99 years"]
    tab.click("Propose")
    expect tab.address() == "/subjects/1" and tab.has_text(css("hgroup"), "Anniversary of 1929")
    tab.click("Subjects")
    expect tab.texts(css("tbody td"))
      == ["Night Mail", "1", "Planned for 2028", "2028 2030", "History", "ann", "0"]
  })
}

test "a proposal starts with no theme, and needs one" with scenarios, test_tabs {
  play(() => {
    (_, ann) = (secretary_with_years([1]), joined("ann"))
    tab = ann.open_tab("/subjects/new")
    expect tab.value("Theme") == "" and tab.texts(css(".preview")) == ["No theme yet"]
    tab.type("Title", "Bees")
    tab.click("2028")
    tab.click("Propose")
    expect tab.is_focused("Theme") and tab.attribute("Theme", "aria-invalid") == "true"
    expect tab.texts(css(".field-error")) == ["This is required."]

    // Nor does the server fill one in.
    reply = ann.post("/_calls/subjects/propose", `{"details":{"title":"Bees","years":[2028]}}`)
    expect reply.status() == 400 and reply.body.contains("theme")
    expect ann.send(Server.cards.all()).is_empty()

    tab.type("Theme", "Nature")
    tab.click("Propose")
    expect card_of(ann, "Bees").theme == :nature
    tab.visit("/subjects/new")
    expect tab.value("Theme") == ""
  })
}

const anniversary_field = "Anniversary of (optional)"

test "an anniversary can be of any year from 1 to the one before its first tick"
    with scenarios, test_tabs {
  play(() => {
    sue = secretary_with_years([1, 1, 1])
    tab = sue.open_tab("/subjects/new")
    tab.type("Title", "Althing")
    tab.type("Theme", "History")
    tab.click("2030")
    for refused in ["0", "10000"] {
      tab.type(anniversary_field, refused)
      tab.click("Propose")
      expect tab.is_visible("Enter a year from 1 to 9999.") and tab.is_focused(anniversary_field)
      expect tab.attribute(anniversary_field, "aria-invalid") == "true"
      expect sue.send(Server.cards.all()).is_empty()
    }

    tab.type(anniversary_field, "930")
    tab.click("Propose")
    expect tab.is_visible("It has a place in 2030") and tab.texts(css(".age")) == ["1,100 years"]
    expect change_subject(sue, 1, it => { it.anniversary_of = 9999 }) fails e
      and e.field == "anniversary_of"
    for year in [1, 2029] {
      change_subject(sue, 1, it => { it.anniversary_of = rows.AnniversaryYear(year) })
      kill()
      start([])
      expect card_of(sue, "Althing").anniversary_of == year
    }
  })
}

const too_early = "It's ticked for 2028, so it has to be the anniversary of an earlier year."

test "an anniversary can't come before its event, or in the same year" with scenarios, test_tabs {
  play(() => {
    (_, ann) = (secretary_with_years([1, 1]), joined("ann"))
    tab = ann.open_tab("/subjects/new")
    tab.type("Title", "Moon Base")
    tab.type("Theme", "Science")
    tab.click("2028")
    for refused in ["2500", "2028"] {
      tab.type(anniversary_field, refused)
      tab.click("Propose")
      expect ann.send(Server.cards.all()).is_empty()
      expect tab.texts(css(".field-error")) == [too_early] and tab.is_focused(anniversary_field)
      expect tab.value(anniversary_field) == refused and tab.value("Title") == "Moon Base"
      expect tab.is_checked("2028")
    }

    tab.type(anniversary_field, "2027")
    tab.click("Propose")
    expect tab.address() == "/subjects/1" and tab.texts(css(".age")) == ["1 year"]
  })
}

test "nor can an edit tick a year that isn't after the event" with scenarios, test_tabs {
  play(() => {
    (_, ann) = (secretary_with_years([1, 1]), joined("ann"))
    details = Details { ..details_of("Comet", [2029]), anniversary_of: 2028 }
    _ = ann.send(Server.subjects.propose(details))
    tab = ann.open_tab("/subjects/1/edit")
    tab.click("2028")
    tab.click("Save")
    expect ann.send(Server.dossier.of(1)).details == details
    expect tab.texts(css(".field-error")) == [too_early] and tab.is_focused(anniversary_field)
    expect tab.is_checked("2028")

    // It can be put right by the ticks, as well as in the field that has the message.
    tab.click("2028")
    tab.type("Why it deserves a stamp", "It's bright.")
    tab.click("Save")
    expect tab.texts(css(".story")) == ["It's bright."]
  })
}

test "a tick for a closed year counts too, and gets a box when it's in the anniversary's way"
    with scenarios, test_tabs {
  is_announced = each(false, true)
  play(() => {
    sue = secretary_with_years([1, 1])
    _ = proposed(sue, "Bees", [2028])
    comet = proposed(sue, "Comet", [2028, 2029])
    if is_announced { announce_year(sue, 2028) } else { remove_year(sue, 2028) }
    tab = sue.open_tab("/subjects/{comet}/edit")
    tab.type(anniversary_field, "2027")
    expect tab.texts(css(".year-choices b")) == ["2029"]
    tab.type(anniversary_field, "2028")
    tab.click("Save")
    expect tab.texts(css(".field-error")) == [too_early]
    tab.click("2028")
    tab.click("Save")
    expect sue.send(Server.dossier.of(comet)).details
      == Details { ..details_of("Comet", [2029]), anniversary_of: 2028 }
  })
}

test "nothing can be proposed until a year is open" with scenarios, test_tabs {
  play(() => {
    ann = joined("ann")
    expect ann.open_tab("/subjects/new").count(css("form")) == 0
    expect proposed(ann, "Bees", [2028]) fails e
      and e.message == "2028 isn't open, so it can't be ticked."
  })
}

test "a subject is proposed once, even if it's sent again after a crash" with scenarios {
  play(() => {
    sue = secretary_with_years([1])
    same_call = sue.with_header("idempotency-key", "k1")
    expect proposed(same_call, "Bees", [2028]) == 1
    kill()
    start([])
    expect proposed(same_call, "Bees", [2028]) == 1
    expect proposed(sue, "Owls", [2028]) == 2
  })
}

test "members who propose at the same moment get different numbers and titles" with scenarios {
  play(() => {
    sue = secretary_with_years([1])
    members = ["ann", "bo", "cy"].map(name => joined(name))
    _ = tasks.map([0, 1, 2, 3, 4, 5], i => {
      members[i % 3].post_call(Server.subjects.propose(details_of(["Bees", "Owls"][i % 2], [2028])))
    })

    listed = sue.send(Server.cards.all())
    expect listed.map(it => (it.number, copy it.standing))
      == [(1, :planned(2028)), (2, :left_out([1]))]
    expect listed.map(it => copy it.title).sorted() == ["Bees", "Owls"]
  })
}

test "a member can't flood the plan, even by withdrawing as they go" with scenarios {
  set_time_limit(2m)
  play(() => {
    (sue, ann) = (secretary_with_years([1]), joined("ann"))
    for i in 0..100 { _ = proposed(ann, "Bird {i}", [2028]) }
    withdraw_subject(ann, "Bird 0")
    expect proposed(ann, "Bees", [2028]) fails e
      and e.message == "You can propose up to 100 subjects in 24 hours."
    expect proposed(sue, "Owls", [2028]) == 101
    wait(24h)
    expect proposed(ann, "Bees", [2028]) == 102
  })
}

test "ticking another year gets a loser in" with scenarios, test_tabs {
  play(() => {
    (_, _, bo) = example_committee()
    tab = bo.open_tab("/subjects/1")
    tab.click("Edit")
    expect tab.is_checked("2028") and not tab.is_checked("2031")
    tab.click("2031")
    tab.click("Save")
    expect tab.is_visible("It has a place in 2031")
  })
}

test "unticking a year can crowd another subject out" with scenarios {
  play(() => {
    (_, ann, _) = example_committee()
    lighthouses = card_of(ann, "Lighthouses").number
    change_subject(ann, lighthouses, it => it.years.retain(year => year != 2029))
    expect ann.send(Server.cards.all()).map(it => (copy it.title, copy it.standing)) == [
      ("Lighthouses", :planned(2028)),
      ("Bees", :planned(2029)),
      ("Night Mail", :left_out([lighthouses])),
      ("Chess", :left_out([lighthouses])),
      ("Comets", :planned(2031)),
      ("Owls", :planned(2030)),
    ]
  })
}

test "a tick for a year that has gone is kept, but can't be added" with scenarios, test_tabs {
  play(() => {
    (sue, ann, _) = example_committee()
    remove_year(sue, 2029)
    expect change_subject(ann, 3, it => it.years.push(2029)) fails e
      and e.message == "2029 isn't open, so it can't be ticked."
    tab = ann.open_tab("/subjects/2/edit")
    tab.type("Why it deserves a stamp", "They're busy.")
    tab.click("Save")
    expect tab.is_visible("They're busy.")
    expect tab.is_visible("It's ticked for 2029, which is no longer being planned.")
    sue.send(Server.years.open(2029, 1))
    expect card_of(ann, "Bees").open_years == [2029, 2030]
  })
}

test "a year that's announced while it's ticked in a proposal can be unticked"
    with scenarios, test_tabs {
  play(() => {
    (sue, ann, _) = example_committee()
    tab = ann.open_tab("/subjects/new")
    tab.type("Title", "Trams")
    tab.type("Theme", "History")
    for year in ["2028", "2031"] { tab.click(year) }
    announce_year(sue, 2028)
    wait(3s)
    tab.click("Propose")
    expect tab.is_visible("2028 isn't open, so it can't be ticked.")
    expect tab.texts(css(".year-choices label"))[0].contains("No longer open")
    tab.click("2028")
    tab.click("Propose")
    expect tab.is_visible("It has a place in 2031")
  })
}

test "whichever years close under a form, its boxes are enough to make it save" (
  is_editing: Bool,
  ticks: [Bool; 3],
  is_announced: Bool,
  removals: [Bool; 3],
) with scenarios, test_tabs {
  set_time_limit(2m)
  play(() => {
    sue = secretary_with_years([1, 1, 1, 1, 1])
    _ = proposed(sue, "Bees", [2028])
    if is_editing { _ = proposed(sue, "Trams", [2032]) }
    tab = sue.open_tab(if is_editing { "/subjects/2/edit" } else { "/subjects/new" })
    tab.type("Title", "Night Trams")
    tab.type("Theme", "History")
    for i, is_ticked in ticks {
      if is_ticked { tab.click("{2028 + i}") }
    }

    if is_announced { announce_year(sue, 2028) }
    for listed in sue.send(Server.years.list()) {
      if listed.year <= 2030 and removals[listed.year - 2028] { remove_year(sue, listed.year) }
    }

    wait(3s)
    for year in tab.texts(css(".year-choices b")) {
      if tab.is_checked(year) != (year == "2031") { tab.click(year) }
    }

    tab.click(if is_editing { "Save" } else { "Propose" })
    expect tab.address() == "/subjects/2"
    expect sue.send(Server.dossier.of(2)).details == details_of("Night Trams", [2031])
  })
}

test "once another member has voted, only the secretary can rename it" with scenarios {
  play(() => {
    (sue, ann, bo) = example_committee()
    change_subject(bo, 1, it => { it.title = "Checkers" })
    vote(ann, "Checkers")
    vote(bo, "Checkers", is_for: false)
    expect change_subject(bo, 1, it => { it.title = "Bo" }) fails e
      and e.message.contains("ask the secretary")
    expect change_subject(sue, 1, it => { it.title = "bees" }) fails e
      and e.message.contains("already")
    change_subject(sue, 1, it => { it.title = "Draughts" })
    expect card_of(ann, "Draughts").votes == 1
  })
}

test "once another member has voted, only the secretary or an admin can change its theme"
    with scenarios, test_tabs {
  play(() => {
    (sue, ann, bo) = (secretary_with_years([1]), joined("ann"), joined("bo"))
    owls = proposed(ann, "Owls", [2028], theme: :people)
    vote(ann, "Owls")
    change_subject(ann, owls, it => { it.theme = :nature })
    vote(bo, "Owls")

    tab = ann.open_tab("/subjects/{owls}/edit")
    tab.type("Theme", "Arts")
    tab.type("Why it deserves a stamp", "They're wise.")
    tab.click("Save")
    expect tab.is_focused("Theme") and tab.attribute("Theme", "aria-invalid") == "true"
    expect tab.texts(css(".field-error"))
      == ["Others have voted for it, so ask the secretary to change its theme."]
    tab.type("Theme", "Nature")
    tab.click("Save")
    expect tab.texts(css(".story")) == ["They're wise."] and card_of(ann, "Owls").theme == :nature

    for (staff, theme) in [(copy sue, Theme.arts), (signed_in("admin"), Theme.sport)] {
      change_subject(staff, owls, it => { it.theme = theme })
      expect card_of(ann, "Owls").theme == theme
    }
  })
}

test "an edit with several faults is told of the first" with scenarios {
  play(() => {
    (sue, ann, _) = example_committee()
    faults: List<(TestClient, Text, Text)> = [
      (copy ann, "\u{2800}", "Enter a title."),
      (copy ann, "Owls", "Others have voted for it, so ask the secretary to rename it."),
      (copy ann, " Bees ", "Others have voted for it, so ask the secretary to change its theme."),
      (copy sue, "Owls", "“Owls” has already been proposed."),
      (copy sue, "Wasps", "2032 isn't open, so it can't be ticked."),
    ]

    for (member, title, reason) in faults {
      faulty = Details { ..details_of(title, [2029, 2032], theme: :arts), anniversary_of: 2030 }
      expect change_subject(member, 2, it => { it = faulty }) fails e and e.message == reason
    }

    // Spaces that are tidied away don't make a new title.
    change_subject(ann, 2, it => { it.title = " Bees " })
    expect ann.send(Server.dossier.of(2)).details == details_of("Bees", [2029, 2030])
  })
}

test "an edit from a screen that's out of date doesn't undo another" with scenarios {
  play(() => {
    (sue, _, bo) = example_committee()
    seen = bo.send(Server.dossier.of(1)).details
    change_subject(sue, 1, it => it.years.push(2031))
    change = Edit.of(seen, Details { ..seen, theme: :sport })
    expect bo.send(Server.subjects.revise(1, change)) fails _
    expect card_of(bo, "Chess").open_years == [2028, 2031]
  })
}

test "a withdrawn subject gives up its place until it's reinstated" with scenarios, test_tabs {
  play(() => {
    (sue, ann, bo) = example_committee()
    tab = ann.open_tab("/subjects/3")
    tab.click("Withdraw")
    tab.click("Withdraw it")
    expect tab.is_visible("It has been withdrawn") and tab.is_disabled("Vote for Night Mail")
    expect card_of(bo, "Chess").standing == :planned(2028)
    expect vote(bo, "Night Mail") fails e and e.message == "That subject has been withdrawn."

    expect not tab.is_visible("Reinstate")
    expect reinstate_subject(ann, "Night Mail") fails e
      and e.message == "Only the secretary can reinstate a subject."
    sue.open_tab("/subjects/3").click("Reinstate")
    expect card_of(bo, "Night Mail").standing == :planned(2028)
  })
}

test "a member can't edit or withdraw another's subject" with scenarios, test_tabs {
  play(() => {
    (_, _, bo) = example_committee()
    tab = bo.open_tab("/subjects/6")
    expect tab.count(css(".actions > *")) == 0
    tab.visit("/subjects/6/edit")
    expect tab.count(css("form")) == 0
    expect change_subject(bo, 6, it => it.years.push(2031)) fails e and e.kind is :forbidden
    expect withdraw_subject(bo, "Owls") fails e and e.kind is :forbidden
  })
}
