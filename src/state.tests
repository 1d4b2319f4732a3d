// These tests break each rule in `State.rules` on purpose. The mutations never do, so nothing else
// would notice if a rule were weakened or removed.

import ./helpers { details_of }

fn subject_by(proposer_id: Str, title: Str = "Bees") -> Subject {
  Subject { proposer_id, proposed_at: Moment.epoch(), details: details_of(title, [2028, 2029]) }
}

// Ann has proposed one subject, and Bo has voted for it.
fn sample_state() -> State {
  var sample = State {}
  sample.years.insert(2028, Year { issues: 1 })
  sample.years.insert(2029, Year { issues: 1 })
  sample.subjects.insert(1, subject_by("ann"))
  sample.votes.insert((1, "bo"), ())
  sample
}

// Returns the name of the rule that this edit breaks, or its message if it has one. Sue is the
// secretary.
fn broken_by(user_id: Str, before: State = sample_state(), make_edit: fn(edit State)) -> Text? {
  role = if user_id == "sue" { Role.secretary } else { Role.member }
  var after = copy before, tx = saved_state.fake_tx(user_id, Moment.epoch(), role.rank())
  make_edit(edit after)
  saved_state.run_rules(before, after, edit tx)
  tx.broken_rule.map(error => "{error.text()}")
}

// ## Announcements

fn sues_record(
  passed_over: List<PassedOver> = [],
  titles: List<(Int, Text)> = [],
) -> rows.Announcement {
  rows.Announcement {
    at: Moment.epoch(),
    by_id: "sue",
    passed_over: Frozen.of(passed_over),
    rival_titles: Frozen.of(Map.of(titles, it => it)),
  }
}

fn mark_year(edit db: State, year: Int) {
  db.years.put(year, Year { issues: 1, announcement: sues_record() })
}

fn mark_subject(edit db: State, number: Int, status: rows.Status) {
  db.subjects.put(number, Subject { ..subject_by("ann"), status })
}

// 2028 has been announced with Ann's subject, and she has proposed another.
fn announced_state() -> State {
  var db = sample_state()
  mark_year(edit db, 2028)
  mark_subject(edit db, 1, :announced(2028))
  mark_subject(edit db, 2, :proposed)
  db
}

fn broken_after_announcing(make_edit: fn(edit State)) -> Text? {
  broken_by("sue", before: announced_state(), make_edit)
}

test "an announced year and its subjects never change" {
  expect broken_after_announcing(db => db.years.remove(2028)) == "an announced year never changes"
  expect broken_after_announcing(db => db.years.put(2028, Year { issues: 1 }))
    == "an announced year never changes"
  expect broken_after_announcing(db => {
    _ = db.years.update(2028, year => { year.limits[:sport] = 1 })
  }) == "an announced year never changes"

  status = each(rows.Status.proposed, :withdrawn, :announced(2029))
  expect broken_after_announcing(db => mark_subject(edit db, 1, status))
    == "an announced subject never changes"
}

test "a year only gains subjects as it's announced" {
  expect broken_after_announcing(db => mark_subject(edit db, 2, :announced(each(2028, 2029, 2030))))
    == "a year only gains subjects as it's announced"
}

test "years are announced one at a time, in order" {
  rule = "years are announced one at a time, in order"
  expect broken_by("sue", db => mark_year(edit db, 2029)) == rule
  expect broken_by("sue", db => for year in [2028, 2029] { mark_year(edit db, year) }) == rule
  expect broken_after_announcing(db => db.years.put(2027, Year { issues: 1 })) == rule
}

test "what's announced is what the plan had" {
  var before = sample_state()
  mark_subject(edit before, 2, :proposed)
  chosen: List<Int> = each([], [1], [2], [1, 2])
  broken = broken_by("sue", before: before, db => {
    mark_year(edit db, 2028)
    for number in chosen { mark_subject(edit db, number, :announced(2028)) }
  })

  expect broken == if chosen == [1] { none } else { "what's announced is what the plan had" }
}

// Sue announces 2028 with Ann's subject, and makes another edit in the same change.
fn broken_while_announcing(before: State = sample_state(), make_edit: fn(edit State)) -> Text? {
  broken_by("sue", before: before, db => {
    mark_year(edit db, 2028)
    _ = db.subjects.update(1, subject => { subject.status = :announced(2028) })
    make_edit(edit db)
  })
}

test "a year and its subjects are announced just as they stood" {
  rule = "a year and its subjects are announced just as they stood"
  expect broken_while_announcing(_ => {}) is none
  expect broken_while_announcing(db => db.years.put(2028, Year {
    issues: 2,
    announcement: sues_record(),
  })) == rule

  expect broken_while_announcing(db => {
    _ = db.years.update(2028, year => { year.limits[:sport] = 1 })
  }) == rule

  details = each(details_of("Wasps", [2028, 2029]), details_of("Bees", [2028]), rows.Details {
    ..details_of("Bees", [2028, 2029]),
    story: "They sting.",
  })

  expect broken_while_announcing(db => {
    _ = db.subjects.update(1, subject => { subject.details = details })
  }) == rule

  expect broken_while_announcing(db => db.subjects.put(2, Subject {
    ..subject_by("sue"),
    status: :announced(2028),
  })) == rule

  expect broken_while_announcing(db => db.votes.put((1, "sue"), ()))
    == "voting ends when a subject is announced, withdrawn or merged"
}

test "an announcement says who made it, and when" {
  announcement = each(
    rows.Announcement { ..sues_record(), by_id: "ann" },
    rows.Announcement { ..sues_record(), at: Moment.epoch() + 1h },
  )
  expect broken_while_announcing(db => db.years.put(2028, Year { issues: 1, announcement }))
    == "an announcement says who made it, and when"
}

test "an announcement records who was passed over" {
  // Bees gets 2028 and crowds out Chess. Owls gets 2029 and crowds out Trams, which isn't ticked
  // for 2028.
  var before = sample_state()
  for (number, title, year) in [
    (1, "Bees", 2028), (2, "Chess", 2028), (3, "Owls", 2029), (4, "Trams", 2029),
  ] {
    before.subjects.put(number, Subject { ..subject_by("ann"), details: details_of(title, [year]) })
  }

  (bees, owls) = (1, 3)
  chess = PassedOver { subject: Heading { number: 2, title: "Chess" }, votes: 0, rivals: [bees] }
  trams = PassedOver { subject: Heading { number: 4, title: "Trams" }, votes: 0, rivals: [owls] }
  listed: List<PassedOver> = each(
    [chess],
    [],
    [trams],
    [chess, trams],
    [chess, chess],
    [PassedOver { ..chess, votes: 1 }],
    [PassedOver { ..chess, subject: Heading { number: 2, title: "Go" } }],
    [PassedOver { ..chess, rivals: [] }],
    [PassedOver { ..chess, rivals: [owls] }],
  )

  true_titles: List<(Int, Text)> = [(bees, "Bees"), (owls, "Owls")]
  titles: List<(Int, Text)> = each(copy true_titles, [(bees, "Wasps")], [(owls, "Owls")])

  broken = broken_while_announcing(before: before, db => db.years.put(2028, Year {
    issues: 1,
    announcement: sues_record(passed_over: listed, titles: titles),
  }))

  expect broken
    == if listed == [chess] and titles == true_titles {
      none
    } else {
      "an announcement records who was passed over"
    }
}

test "an announcement records the limit that a loser met, and no other" {
  var before = sample_state()
  before.subjects.put(2, Subject { ..subject_by("ann"), details: details_of("Chess", [2028]) })
  before.subjects.put(1, Subject { ..subject_by("ann"), details: details_of("Bees", [2028]) })
  most = each(1, 2)
  _ = before.years.update(2028, year => { year.limits[:history] = most })

  met = rows.ThemeLimit { theme: :history, most }
  limit = each(some(met), none, some(rows.ThemeLimit { theme: :nature, most }))
  chess = PassedOver {
    subject: Heading { number: 2, title: "Chess" },
    votes: 0,
    rivals: [1],
    limit,
  }

  broken = broken_by("sue", before: before, db => {
    record = sues_record(passed_over: [chess], titles: [(1, "Bees")])
    _ = db.years.update(2028, year => { year.announcement = record })
    _ = db.subjects.update(1, subject => { subject.status = :announced(2028) })
  })

  is_true = limit == if most == 1 { some(met) } else { none }
  expect broken == if is_true { none } else { "an announcement records who was passed over" }
}

// ## Invariants
// A start compares the saved rows with an empty State.

test "saved rows whose numbers have a gap are found at a start" {
  var saved = State {}
  numbers: List<Int> = each([1, 2], [0, 1], [1, 3], [2])
  for number in numbers { saved.subjects.put(number, subject_by("ann")) }
  expect numbers_have_no_gaps(State {}, saved) == (numbers == [1, 2])
}

test "an open year that comes before an announced one is found at a start" {
  var saved = sample_state()
  year = each(2027, 2028, 2029, 2030)
  mark_year(edit saved, year)
  expect announced_years_come_first(saved) == (year <= 2028)
}

test "a subject in a year that's open or isn't ticked for it is found at a start" {
  var saved = announced_state()
  mark_year(edit saved, 2027)
  year = each(2027, 2028, 2029)
  mark_subject(edit saved, 2, :announced(year))
  expect announced_where_ticked(State {}, saved) == (year == 2028)
}

test "an announced year that's empty or overfull is found at a start" {
  var saved = sample_state()
  mark_year(edit saved, 2028)
  count = each(0, 1, 2)
  for i in 0..count { mark_subject(edit saved, i + 1, :announced(2028)) }
  expect lineups_fit(State {}, saved) == (count == 1)
}

test "an announced year that's over a limit is found at a start" {
  (theme, count) = (each(rows.Theme.history, :nature), each(1, 2, 3))
  var saved = State {}, year = Year { issues: 3, announcement: sues_record() }
  year.limits[theme] = 2
  saved.years.put(2028, year)
  for i in 0..count { mark_subject(edit saved, i + 1, :announced(2028)) }
  expect lineups_keep_limits(State {}, saved) == (theme == :nature or count <= 2)
}
