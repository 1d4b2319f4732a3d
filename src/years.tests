import tasks
import test_tabs { BrowserTab, css }
import time
import server/scenarios { TestClient, anonymous, move_clock, wait }
import ./example { committee_with }
import ./helpers { card_of, joined, proposed, secretary_with_years, set_limit, signed_in }
import ./main { play }

test "the secretary opens, resizes and removes years" with scenarios, test_tabs {
  play(() => {
    sue = secretary_with_years([])
    tab = sue.open_tab("/years")
    expect tab.is_visible("No years are open yet.") and tab.value("Year") == "2028"
    tab.click("Open year")
    expect tab.value("Year") == "2029"
    tab.type("Issues", "2")
    tab.click("Open year")
    expect tab.texts(css(".years h2")) == ["2028", "2029"]
    expect tab.value("Issues in 2028") == "3" and tab.value("Issues in 2029") == "2"

    tab.type("Issues in 2029", "5")
    tab.click("Save 2029")
    tab.click("Remove 2028")
    tab.click("Remove year")
    expect sue.send(Server.years.list()).map(it => (it.year, Int(it.issues))) == [(2029, 5)]
  })
}

test "a year can't be opened twice, when it's over, or far ahead" with scenarios {
  play(() => {
    sue = secretary_with_years([2])
    for (year, message) in [
      (2028, "2028 is already on the list."),
      (2026, "2026 is already over."),
      (2058, "Plan no more than 30 years ahead."),
    ] {
      expect sue.send(Server.years.open(year, 1)) fails e and e.message == message
    }

    for year in [2027, 2057] { sue.send(Server.years.open(year, 1)) }
    expect sue.send(Server.years.list()).map(it => it.year) == [2027, 2028, 2057]
  })
}

test "a screen that's out of date can't undo a change to a year" with scenarios {
  play(() => {
    sue = secretary_with_years([2])
    seen = copy sue.send(Server.years.list())[0]
    _ = sue.send(Server.years.resize(2028, Edit.of(2, 4)))
    expect sue.send(Server.years.resize(2028, Edit.of(2, 3))) fails _
    expect sue.send(Server.years.remove(Seen.of(seen))) fails _
    expect sue.send(Server.years.list())[0].issues == 4
  })
}

test "members can't change years, and visitors can't see them" with scenarios, test_tabs {
  play(() => {
    (_, ann) = (secretary_with_years([2]), joined("ann"))
    seen = copy ann.send(Server.years.list())[0]
    expect ann.send(Server.years.open(2029, 1)) fails e and e.kind is :forbidden
    expect ann.send(Server.years.resize(2028, Edit.of(2, 3))) fails e and e.kind is :forbidden
    expect ann.send(Server.years.remove(Seen.of(seen))) fails e and e.kind is :forbidden
    tab = ann.open_tab("/years")
    expect tab.is_visible("Go to the plan") and tab.count(css("form")) == 0
    expect anonymous().send(Server.years.list()) fails e and e.kind is :signed_out
  })
}

// ## Limits

// The limits that a member sees on the plan.
fn limits_on_plan(member: TestClient, year: Int) -> List<Text> {
  member.open_tab("/").texts(css("#year-{year} .limits .badge"))
}

test "one figure fills in all nine limits, and one can then be cleared alone"
    with scenarios, test_tabs {
  play(() => {
    (sue, ann) = (secretary_with_years([2, 2]), joined("ann"))
    tab = sue.open_tab("/years")
    tab.click("Limits for 2028")
    tab.type("All themes", "2")
    tab.click("Save")
    all_nine: List<Text> = [
      "History 2", "People 2", "Nature 2", "Places 2", "Science 2", "Arts 2", "Sport 2",
      "Transport 2", "Festivals 2",
    ]
    expect tab.texts(css(".limits .badge")) == all_nine
    expect limits_on_plan(ann, 2028) == all_nine and limits_on_plan(ann, 2029).is_empty()

    tab.click("Limits for 2028")
    tab.type("Nature", "")
    tab.click("Save")
    expect limits_on_plan(ann, 2028) == all_nine.filter(it => it != "Nature 2")
  })
}

test "a limit is from 1 to 12, and only for an open year" with scenarios, test_tabs {
  play(() => {
    sue = secretary_with_years([2])
    for (field, figure) in [("Nature", "0"), ("Nature", "13"), ("All themes", "13")] {
      tab = sue.open_tab("/years/2028/limits")
      tab.type(field, figure)
      tab.click("Save")
      expect tab.texts(css(".field-error")).has("A limit is from 1 to 12 subjects.")
      expect tab.attribute("Nature", "aria-invalid") == "true"
      tab.close()
    }

    // The server refuses them too, whatever the page does.
    was = Theme.all.map(theme => `{"theme":"` + theme.name + `","most":null}`).join(",")
    for (figure, status) in [(0, 400), (13, 400), (12, 200)] {
      now = `[{"theme":"arts","most":` + "{figure}" + `}]`
      body = `{"year":2028,"change":{"was":[` + was + `],"now":` + now + `}}`
      expect limits_on_plan(sue, 2028).is_empty()
      expect sue.post("/_calls/years/set_limits", body).status() == status
    }

    blank = fields_for(Limits())
    expect sue.send(Server.years.set_limits(2029, Edit.of(blank, blank))) fails e
      and e.message == "2029 isn't being planned."
    set_limit(sue, 2028, :nature, 1)
    set_limit(signed_in("admin"), 2028, :sport, 12)
    expect limits_on_plan(sue, 2028) == ["Nature 1", "Arts 12", "Sport 12"]
  })
}

test "a member can't set or clear a limit" with scenarios, test_tabs {
  play(() => {
    (sue, ann) = (secretary_with_years([2]), joined("ann"))
    set_limit(sue, 2028, :nature, 1)
    was = sue.send(Server.years.limit_fields(2028))
    for most in [some(Limit(2)), none] {
      change = Edit.of(was, was.map(it => LimitField { ..it, most }))
      expect ann.send(Server.years.set_limits(2028, change)) fails e and e.kind is :forbidden
    }

    expect ann.open_tab("/years/2028/limits").count(css("form")) == 0
    expect limits_on_plan(ann, 2028) == ["Nature 1"]
  })
}

test "resizing a year keeps its limits, and reopening it doesn't" with scenarios, test_tabs {
  play(() => {
    sue = secretary_with_years([2])
    set_limit(sue, 2028, :nature, 5)
    _ = sue.send(Server.years.resize(2028, Edit.of(2, 1)))
    expect limits_on_plan(sue, 2028) == ["Nature 5"]
    tab = sue.open_tab("/years")
    tab.click("Remove 2028")
    tab.click("Remove year")
    sue.send(Server.years.open(2028, 2))
    expect limits_on_plan(sue, 2028).is_empty()
  })
}

test "of two who change a year's limits at once, neither undoes the other" with scenarios {
  play(() => {
    staff = [secretary_with_years([2]), signed_in("admin")]
    (blank, seen) = (fields_for(Limits()), Seen.of(staff[0].send(Server.years.list())[0]))
    changes = [Theme.nature, Theme.sport].map(theme => Map.of([theme], it => (it, Limit(1))))
    are_saved = tasks.map([0, 1], i => {
      setting = Server.years.set_limits(2028, Edit.of(blank, fields_for(changes[i])))
      staff[i].post_call(setting).status() == 200
    })

    expect are_saved[0] != are_saved[1]
    expect staff[0].send(Server.years.remove(seen)) fails _
    expect staff[0].send(Server.years.list())[0].limits == changes[Int(are_saved[1])]
  })
}

// ## Removing a year

const crowding_warning = "Its subjects will move to their other years or be left out, and may crowd out less-supported subjects in other years."

// Presses a year's Remove, and returns what the confirmation says.
fn ask_to_remove(tab: BrowserTab, year: Int) -> Text {
  tab.click("Remove {year}")
  tab.texts(css("dialog p")).join(" ")
}

test "a removal warns that its subjects may crowd others out, and that its limits go"
    with scenarios, test_tabs {
  play(() => {
    (sue, ann) =
      committee_with([1, 1], [("Bees", :nature, 2, [2028, 2029]), ("Trams", :transport, 1, [2029])])
    set_limit(sue, 2028, :nature, 1)
    tab = sue.open_tab("/years")
    expect ask_to_remove(tab, 2028) == "{crowding_warning} Its limits will be erased."
    tab.click("Remove year")
    expect card_of(ann, "Bees").standing == :planned(2029)
    expect card_of(ann, "Trams").standing == :left_out([1])
  })
}

test "removing a year that's over warns that it can never be opened again"
    with scenarios, test_tabs {
  play(() => {
    secretary_with_years([1, 1]).send(Server.years.open(2027, 1))
    wait(365 * 24h)
    tab = signed_in("sue").open_tab("/years")
    expect ask_to_remove(tab, 2027)
      == "{crowding_warning} 2027 is over, so it can never be opened again."
    tab.click("Remove year")
    expect tab.texts(css(".years h2")) == ["2028", "2029"]
    expect ask_to_remove(tab, 2028) == crowding_warning
  })
}

type Timing = not_at_all | before_asking | while_confirming

// Only the server's date changes, so this also covers a device whose clock is wrong.
test "a removal does no lasting harm that its confirmation didn't mention"
    with scenarios, test_tabs {
  set_time_limit(2m)
  (limited, ended) = (each(Timing.all), each(Timing.all))

  // What happens while she's confirming may or may not have reached the screen.
  delay = each(0s, 3s)
  play(() => {
    secretary_with_years([1]).send(Server.years.open(2027, 1))
    move_clock((time.parse("2027-12-31T23:50:00Z") else panic("it's a time")) - Clock.now())
    (sue, admin) = (signed_in("sue"), signed_in("admin"))
    _ = proposed(sue, "Bees", [2027, 2028])
    _ = proposed(sue, "Trams", [2028])
    tab = sue.open_tab("/years")

    var said = ""
    for timing in [Timing.before_asking, :while_confirming] {
      if limited == timing { set_limit(admin, 2027, :nature, 1) }
      if ended == timing { move_clock(20m) }
      if timing is :before_asking {
        tab.reload()
        said = ask_to_remove(tab, 2027)
      }
    }

    if delay > 0s { wait(delay) }
    tab.click("Remove year")
    is_stopped = sue.send(Server.years.list()).size == 2
    expect is_stopped == (limited is :while_confirming or ended is :while_confirming)
    if is_stopped {
      said = ask_to_remove(tab, 2027)
      tab.click("Remove year")
    }

    expect card_of(sue, "Trams").standing is :left_out(_) and said.contains("crowd out")
    expect said.contains("limits") == (limited is not :not_at_all)
    can_reopen = sue.post_call(Server.years.open(2027, 1)).status() == 200
    expect said.contains("never be opened again") == not can_reopen
  })
}
