import calls { Edit, ExportCall }
import tasks
import test_tabs { css }
import server/scenarios { TestClient, becomes_true, kill, start, wait }
import ./album
import ./cards
import ./dossier
import ./example { example_committee, limited_committee }
import ./helpers {
  announce_year, card_of, change_subject, joined, proposed, remove_year, secretary_with_years,
  set_limit, signed_in, stamps_in, vote, withdraw_subject,
}
import ./lineups { Pick }
import ./main { play }
import ./rows { Theme }
import ./votes
import ./years { LimitField }

fn announced_for(member: TestClient, year: Int) -> List<Text> {
  listed = member.send(Server.cards.all())
  listed.filter(it => it.standing == :announced(year)).map(it => copy it.title)
}

fn preview_of(secretary: TestClient, year: Int) -> Lineup {
  secretary.send(Server.announcements.preview(year))
}

// The request to announce a lineup, to be sent later. Scenes start in 2027 and open their years
// from 2028 on. So an announcement rules out 2027, and the request has to name it.
fn request_for(lineup: Lineup) -> ExportCall<()> {
  Server.announcements.announce(Seen.of(lineup), [2027])
}

test "no later vote, proposal or restart moves an announced subject" with scenarios {
  play(() => {
    (sue, ann, bo) = example_committee()
    announce_year(sue, 2028)
    for member in [copy sue, copy ann] { vote(member, "Chess") }
    kill()
    start([])
    expect announced_for(bo, 2028) == ["Night Mail"]
    expect card_of(bo, "Chess").standing == :no_open_year
    expect card_of(bo, "Lighthouses").open_years == [2029]
    expect card_of(bo, "Owls").standing == :left_out([4, 2])
    expect proposed(bo, "Trams", [2028, 2029]) fails e
      and e.message == "2028 isn't open, so it can't be ticked."
  })
}

test "nobody can change an announced year or its subjects" with scenarios {
  play(() => {
    (sue, ann, _) = example_committee()
    year = Seen.of(sue.send(Server.years.list())[0])
    announcing = request_for(preview_of(sue, 2028))
    announce_year(sue, 2028)

    final = "That subject has been announced, so it's final."
    for member in [copy sue, copy ann] {
      expect vote(member, "Night Mail", is_for: false) fails e and e.message == final
      expect change_subject(member, 3, it => it.years.push(2031)) fails e and e.message == final
      expect withdraw_subject(member, "Night Mail") fails e and e.message == final
    }

    closed = "2028 has already been announced."
    expect sue.send(Server.years.resize(2028, Edit.of(1, 2))) fails e and e.message == closed
    expect sue.send(Server.years.remove(year)) fails e and e.message == closed
    expect sue.send(Server.years.open(2028, 1)) fails e and e.message == closed
    expect sue.send(announcing) fails e and e.message == closed
    expect sue.send(Server.years.open(2027, 1)) fails e
      and e.message == "2028 has been announced, so it's too late to plan 2027."
  })
}

test "only the secretary announces, in order, and not an empty year" with scenarios {
  play(() => {
    (sue, ann, _) = example_committee()
    expect ann.send(request_for(preview_of(sue, 2028))) fails e and e.kind is :forbidden
    later = Lineup {
      year: 2029,
      issues: 1,
      limits: Map(),
      subjects: [
        Pick { number: 4, title: "Lighthouses", theme: :history, anniversary_of: none, story: "" },
      ],
    }

    expect sue.send(request_for(later)) fails e
      and e.message == "2028 has to be announced or removed before 2029."
    sue.send(Server.years.open(2027, 1))
    expect announce_year(sue, 2027) fails e and e.message == "2027 has no subjects to announce."
  })
}

test "an announcement is refused if a vote has changed the year since it was seen" with scenarios {
  play(() => {
    (sue, ann, bo) = example_committee()
    announcing = request_for(preview_of(sue, 2028))
    vote(ann, "Chess")
    expect sue.send(announcing) fails e
      and e.message.starts_with("The plan for 2028 has just changed.")

    // This one puts Night Mail back, with more votes than the secretary saw.
    vote(bo, "Night Mail")
    sue.send(announcing)
    expect announced_for(bo, 2028) == ["Night Mail"]
  })
}

// All that's printed on a subject's stamp.
fn print_of(member: TestClient, number: Int) -> (Text, rows.Theme, Int?) {
  listed = member.send(Server.cards.all())
  card = listed.first_where(it => it.number == number) else panic("it isn't listed")
  (copy card.title, card.theme, card.anniversary_of)
}

// The server refuses a later one for a subject that's ticked for 2028.
type EarlierYear = Int where 1 <= it <= 2027

test "an edit stops an announcement just when it changes a stamp or its story" (
  theme: rows.Theme?,
  anniversary_of: EarlierYear?,
  story: rows.Story?,
  is_renamed: Bool,
  has_another_tick: Bool,
) with scenarios {
  set_time_limit(2m)
  play(() => {
    sue = secretary_with_years([1, 1])
    _ = proposed(sue, "Bees", [2028])
    (announcing, print_seen) = (request_for(preview_of(sue, 2028)), print_of(sue, 1))
    change_subject(sue, 1, it => {
      it = rows.Details {
        title: if is_renamed { "Wasps" } else { "Bees" },
        theme: theme else it.theme,
        story: story else it.story,
        anniversary_of,
        years: if has_another_tick { [2028, 2029] } else { [2028] },
      }
    })

    if print_of(sue, 1) == print_seen and (story is none or story == "") {
      expect sue.send(announcing) succeeds
    } else {
      expect sue.send(announcing) fails e
        and e.message.starts_with("The plan for 2028 has just changed.")
    }
  })
}

test "when a vote races an announcement, the secretary gets what they saw or nothing"
    with scenarios {
  delay = each(0ms, 1ms, 20ms)
  play(() => {
    (sue, ann, _) = example_committee()
    announcing = request_for(preview_of(sue, 2028))
    (first, second, _) = tasks.all(
      () => {
        _ = tasks.sleep(delay)
        sue.post_call(announcing).status() == 200
      },
      () => {
        _ = tasks.sleep(delay)
        sue.post_call(announcing).status() == 200
      },
      () => {
        _ = tasks.sleep(1ms)
        ann.send(Server.votes.set(1, "Chess", true))
      },
    )
    expect not (first and second)
    expect announced_for(ann, 2028) == if first or second { ["Night Mail"] } else { [] }
    expect card_of(ann, "Chess").standing
      == if first or second { :no_open_year } else { :planned(2028) }
  })
}

test "a flexible subject is announced once, and its title can then be used again" with scenarios {
  play(() => {
    sue = secretary_with_years([2, 2])
    _ = proposed(sue, "Winter", [2028, 2029])
    announce_year(sue, 2028)
    expect preview_of(sue, 2029).subjects.is_empty()
    expect proposed(sue, "Winter", [2029]) == 2
  })
}

// ## Through the page

test "the secretary announces a year, and members find it in the album" with scenarios, test_tabs {
  play(() => {
    (sue, ann, _) = example_committee()
    (sues, anns) = (sue.open_tab("/"), ann.open_tab("/album"))
    expect anns.is_visible("The secretary hasn't announced a year yet.")
    sues.click("Announce…")
    expect stamps_in(sues, [2028]) == ["Night Mail"]
    expect sues.texts(css(".alert")) == [
      "This is the last open year that's ticked for Chess, which will miss out.",
      "Announcing 2028 rules out 2027, which can never be planned afterwards.",
    ]
    sues.click("Announce 2028")
    sues.click("Announce it")
    expect sues.address() == "/album"

    expect becomes_true(3s, () => stamps_in(anns, [2028]) == ["Night Mail"])
    expect anns.texts(css(".stamps small")) == ["2 votes"]
    expect anns.texts(css(".passed-over li"))
      == ["Chess, with 1 vote, was crowded out by “Night Mail”."]
    anns.visit("/subjects/1")
    expect anns.texts(css(".closed-year"))
      == ["When 2028 was announced, it was crowded out by “Night Mail”."]
    anns.visit("/subjects/4")
    expect anns.texts(css(".closed-year"))
      == ["It's ticked for 2028, which was announced without it."]
    anns.visit("/subjects/3")
    expect anns.is_disabled("Vote for Night Mail") and anns.count(css(".actions > *")) == 0
    anns.visit("/")
    expect anns.texts(css(".strip h2")) == ["2029", "2030", "2031"]
      and not anns.is_visible("Announce…")
    expect anns.has_text(css("hgroup"), "3 of 4 issues filled.")
  })
}

test "a vote that lands while the secretary is confirming stops them once"
    with scenarios, test_tabs {
  play(() => {
    (sue, ann, _) = example_committee()
    tab = sue.open_tab("/years/2028/announce")
    tab.click("Announce 2028")
    vote(ann, "Chess")
    wait(3s)
    tab.click("Announce it")
    expect ann.send(Server.album.all()).years.is_empty() and stamps_in(tab, [2028]) == ["Chess"]
    tab.click("Announce 2028")
    tab.click("Announce it")
    expect announced_for(ann, 2028) == ["Chess"]
  })
}

test "a stamp that's redesigned while the secretary is confirming stops them once"
    with scenarios, test_tabs {
  play(() => {
    (sue, ann, _) = example_committee()
    tab = sue.open_tab("/years/2028/announce")
    tab.click("Announce 2028")
    change_subject(ann, 3, it => { it.anniversary_of = 1362 })
    wait(3s)
    tab.click("Announce it")
    expect announced_for(ann, 2028).is_empty()
    expect tab.texts(css(".age")) == ["666 years"]
    tab.click("Announce 2028")
    tab.click("Announce it")
    expect announced_for(ann, 2028) == ["Night Mail"]
  })
}

test "a story that's rewritten while the secretary is confirming stops them once"
    with scenarios, test_tabs {
  // The new story may or may not have reached the screen by the time that they confirm.
  delay = each(0s, 3s)
  play(() => {
    (sue, ann) = (secretary_with_years([2, 1]), joined("ann"))
    (bees, _) = (proposed(ann, "Bees", [2028]), proposed(ann, "Chess", [2028]))
    owls = proposed(ann, "Owls", [2029])
    change_subject(ann, bees, it => { it.story = "Pollinators" })
    tab = sue.open_tab("/years/2028/announce")
    expect tab.texts(css(".stories li div > *"))
      == ["Bees", "Pollinators", "Chess", "It has no story."]
    tab.click("Announce 2028")
    change_subject(ann, bees, it => { it.story = "Buy my honey" })
    if delay > 0s { wait(delay) }
    tab.click("Announce it")
    expect ann.send(Server.years.list()).map(it => it.year) == [2028, 2029]
    expect tab.texts(css(".stories p")) == ["Buy my honey"]

    tab.click("Announce 2028")
    change_subject(ann, owls, it => { it.story = "They're wise." })
    if delay > 0s { wait(delay) }
    tab.click("Announce it")
    expect announced_for(ann, 2028) == ["Bees", "Chess"]
    expect ann.send(Server.dossier.of(bees)).details.story == "Buy my honey"
  })
}

test "a lost reply announces one year, with its unused issues pointed out"
    with scenarios, test_tabs {
  play(() => {
    sue = secretary_with_years([3, 1])
    _ = proposed(sue, "Bees", [2028])
    _ = proposed(sue, "Owls", [2029])
    tab = sue.open_tab("/years/2028/announce")
    expect tab.texts(css(".alert")) == [
      "2 issues will go unused.",
      "Announcing 2028 rules out 2027, which can never be planned afterwards.",
    ]
    tab.click("Announce 2028")
    tab.set_network(:lost_reply(1))
    tab.click("Announce it")
    wait(1m)
    expect tab.address() == "/album" and tab.texts(css(".strip h2")) == ["2028"]

    announce_year(sue, 2029)
    tab.reload()
    expect tab.texts(css(".strip h2")) == ["2029", "2028"]
      and stamps_in(tab, [2028, 2029]) == ["Bees", "Owls"]
    tab.visit("/years")
    expect tab.value("Year") == "2030"
  })
}

test "the screen and its confirmation name the years that an announcement rules out"
    with scenarios, test_tabs {
  play(() => {
    sue = secretary_with_years([])
    for year in [2030, 2031, 2033] {
      sue.send(Server.years.open(year, 1))
      _ = proposed(sue, "S{year}", [year])
    }

    for (year, lost) in [(2030, "2027, 2028 and 2029"), (2031, ""), (2033, "2032")] {
      tab = sue.open_tab("/years/{year}/announce")
      warning = "Announcing {year} rules out {lost}, which can never be planned afterwards."
      warnings: List<Text> = if lost.is_empty() { [] } else { [warning] }
      expect tab.texts(css(".alert")) == warnings
      tab.click("Announce {year}")
      detail: List<Text> = ["“S{year}” will be final. This can't be undone."]
      expect tab.texts(css("dialog p")) == [(detail + warnings).join(" ")]
      tab.click("Announce it")
      expect announced_for(sue, year) == ["S{year}"]
    }
  })
}

test "an announcement is stopped if it would rule out a year that its confirmation didn't name"
    with scenarios, test_tabs {
  // The removal may or may not have reached the screen by the time that they confirm.
  delay = each(0s, 3s)
  play(() => {
    (sue, admin) = (secretary_with_years([1, 1]), signed_in("admin"))
    _ = proposed(sue, "Chess", [2028])
    tab = sue.open_tab("/years/2028/announce")
    admin.send(Server.years.open(2027, 1))
    wait(3s)
    tab.click("Announce 2028")
    expect tab.texts(css("dialog p"))[0] == "“Chess” will be final. This can't be undone."
    remove_year(admin, 2027)
    if delay > 0s { wait(delay) }
    tab.click("Announce it")
    expect sue.send(Server.years.list()).map(it => it.year) == [2028, 2029]
    expect sue.send(Server.years.ruled_out_by(2028)) == [2027]
    expect tab.screen().contains("Announcing 2028 would now rule out 2027. Look it over again.")

    tab.click("Announce 2028")
    expect tab.has_text(css("dialog p"), "rules out 2027")
    tab.click("Announce it")
    expect announced_for(sue, 2028) == ["Chess"]
  })
}

test "a confirmation has to name each year that's ruled out, and may name more" with scenarios {
  ruled_out: List<Int> =
    each([], [2027], [2028, 2029], [2027, 2029], [2029, 2028, 2027], [2026, 2027, 2028, 2029])
  play(() => {
    sue = secretary_with_years([])
    sue.send(Server.years.open(2030, 1))
    _ = proposed(sue, "Chess", [2030])
    announcing = Server.announcements.announce(Seen.of(preview_of(sue, 2030)), ruled_out)
    if ruled_out.size >= 3 {
      expect sue.send(announcing) succeeds
    } else {
      expect sue.send(announcing) fails e and e.message.ends_with("Look it over again.")
      for year in 2027..=2029 { sue.send(Server.years.open(year, 1)) }
    }
  })
}

test "a year that's already over isn't named as ruled out" with scenarios {
  play(() => {
    secretary_with_years([]).send(Server.years.open(2030, 1))
    wait(700 * 24h)
    sue = signed_in("sue")
    expect sue.send(Server.years.ruled_out_by(2030)) == [2029]
    expect sue.send(Server.years.ruled_out_by(2028)).is_empty()
  })
}

test "a year that has ended is marked overdue, and can still be announced"
    with scenarios, test_tabs {
  play(() => {
    _ = example_committee()
    wait(700 * 24h)
    sue = signed_in("sue")
    tab = sue.open_tab("/")
    expect tab.has_text(css("#year-2028"), "Overdue") and tab.count(css(".badge")) == 1
    announce_year(sue, 2028)
  })
}

// ## Limits

test "a change to the year's own limits stops its announcement, and then they're final"
    with scenarios, test_tabs {
  // The new limit may or may not have reached the screen by the time that they confirm.
  delay = each(0s, 3s)
  play(() => {
    ((sue, ann), admin) = (limited_committee(), signed_in("admin"))
    tab = sue.open_tab("/years/2028/announce")
    expect tab.texts(css(".limits")) == ["Limits: Nature 1"]
    expect tab.texts(css(".alert"))[0]
      == "1 issue will go unused. The limit of 1 Nature subject keeps out Owls."

    tab.click("Announce 2028")
    set_limit(admin, 2028, :sport, 1)
    if delay > 0s { wait(delay) }
    tab.click("Announce it")
    expect announced_for(ann, 2028).is_empty() and stamps_in(tab, [2028]) == ["Ferns"]
    expect tab.texts(css(".limits")) == ["Limits: Nature 1 Sport 1"]

    fields = sue.send(Server.years.limit_fields(2028))
    tab.click("Announce 2028")
    set_limit(admin, 2029, :sport, 1)
    if delay > 0s { wait(delay) }
    tab.click("Announce it")
    expect announced_for(ann, 2028) == ["Ferns"]
    expect stamps_in(ann.open_tab("/"), [2029, 2030]) == ["Bees", "Chess"]

    clearing = Edit.of(fields, fields.map(it => LimitField { ..it, most: none }))
    expect sue.send(Server.years.set_limits(2028, clearing)) fails e
      and e.message == "2028 has already been announced."
  })
}

test "each loser of a year with an unused issue is named with its own limit"
    with scenarios, test_tabs {
  play(() => {
    sue = secretary_with_years([4, 1])
    for (title, theme, year) in [
      ("Bees", Theme.nature, 2028), ("Owls", Theme.nature, 2028), ("Ferns", Theme.nature, 2028),
      ("Chess", Theme.sport, 2028), ("Golf", Theme.sport, 2028), ("Polo", Theme.sport, 2028),
      ("Trams", Theme.transport, 2029), ("Oaks", Theme.nature, 2029),
    ] {
      _ = proposed(sue, title, [year], theme: theme)
    }

    for (theme, most) in [(Theme.nature, 1), (Theme.sport, 2), (Theme.arts, 1)] {
      set_limit(sue, 2028, theme, most)
    }

    expect sue.open_tab("/years/2028/announce").texts(css(".alert"))[0]
      == "1 issue will go unused. The limit of 1 Nature subject keeps out Owls and Ferns. The limit of 2 Sport subjects keeps out Polo."
  })
}
