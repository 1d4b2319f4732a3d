import ../helpers { details_of }

test "an announced year and its subjects never change" {
  expect broken_after_announcing(db => db.years.remove(2028)) == "an announced year never changes"
  expect broken_after_announcing(db => db.years.put(2028, Year { issues: 1 }))
    == "an announced year never changes"
  expect broken_after_announcing(db => {
    _ = db.years.update(2028, year => { year.limits[:sport] = 1 })
  }) == "an announced year never changes"

  status = each(rows.Status.proposed, :withdrawn, :announced(2029))
  expect broken_after_announcing(db => mark_subject(edit db, 1, status))
    == "an announced subject never changes"
}

test "a year only gains subjects as it's announced" {
  expect broken_after_announcing(db => mark_subject(edit db, 2, :announced(each(2028, 2029, 2030))))
    == "a year only gains subjects as it's announced"
}

test "years are announced one at a time, in order" {
  rule = "years are announced one at a time, in order"
  expect broken_by("sue", db => mark_year(edit db, 2029)) == rule
  expect broken_by("sue", db => for year in [2028, 2029] { mark_year(edit db, year) }) == rule
  expect broken_after_announcing(db => db.years.put(2027, Year { issues: 1 })) == rule
}

test "what's announced is what the plan had" {
  var before = sample_state()
  mark_subject(edit before, 2, :proposed)
  chosen: List<Int> = each([], [1], [2], [1, 2])
  broken = broken_by("sue", before: before, db => {
    mark_year(edit db, 2028)
    for number in chosen { mark_subject(edit db, number, :announced(2028)) }
  })

  expect broken == if chosen == [1] { none } else { "what's announced is what the plan had" }
}

// Sue announces 2028 with Ann's subject, and makes another edit in the same change.
fn broken_while_announcing(before: State = sample_state(), make_edit: fn(edit State)) -> Text? {
  broken_by("sue", before: before, db => {
    mark_year(edit db, 2028)
    _ = db.subjects.update(1, subject => { subject.status = :announced(2028) })
    make_edit(edit db)
  })
}

test "a year and its subjects are announced just as they stood" {
  rule = "a year and its subjects are announced just as they stood"
  expect broken_while_announcing(_ => {}) is none
  expect broken_while_announcing(db => db.years.put(2028, Year {
    issues: 2,
    announcement: sues_record(),
  })) == rule

  expect broken_while_announcing(db => {
    _ = db.years.update(2028, year => { year.limits[:sport] = 1 })
  }) == rule

  details = each(details_of("Wasps", [2028, 2029]), details_of("Bees", [2028]), rows.Details {
    ..details_of("Bees", [2028, 2029]),
    story: "They sting.",
  })

  expect broken_while_announcing(db => {
    _ = db.subjects.update(1, subject => { subject.details = details })
  }) == rule

  expect broken_while_announcing(db => db.subjects.put(2, Subject {
    ..subject_by("sue"),
    status: :announced(2028),
  })) == rule

  expect broken_while_announcing(db => db.votes.put((1, "sue"), ()))
    == "voting ends when a subject is announced, withdrawn or merged"
}

test "an announcement says who made it, and when" {
  announcement = each(
    rows.Announcement { ..sues_record(), by_id: "ann" },
    rows.Announcement { ..sues_record(), at: Moment.epoch() + 1h },
  )
  expect broken_while_announcing(db => db.years.put(2028, Year { issues: 1, announcement }))
    == "an announcement says who made it, and when"
}

test "an announcement records who was passed over" {
  // Bees gets 2028 and crowds out Chess. Owls gets 2029 and crowds out Trams, which isn't ticked
  // for 2028.
  var before = sample_state()
  for (number, title, year) in [
    (1, "Bees", 2028), (2, "Chess", 2028), (3, "Owls", 2029), (4, "Trams", 2029),
  ] {
    before.subjects.put(number, Subject { ..subject_by("ann"), details: details_of(title, [year]) })
  }

  (bees, owls) = (1, 3)
  chess = PassedOver { subject: Heading { number: 2, title: "Chess" }, votes: 0, rivals: [bees] }
  trams = PassedOver { subject: Heading { number: 4, title: "Trams" }, votes: 0, rivals: [owls] }
  listed: List<PassedOver> = each(
    [chess],
    [],
    [trams],
    [chess, trams],
    [chess, chess],
    [PassedOver { ..chess, votes: 1 }],
    [PassedOver { ..chess, subject: Heading { number: 2, title: "Go" } }],
    [PassedOver { ..chess, rivals: [] }],
    [PassedOver { ..chess, rivals: [owls] }],
  )

  true_titles: List<(Int, Text)> = [(bees, "Bees"), (owls, "Owls")]
  titles: List<(Int, Text)> = each(copy true_titles, [(bees, "Wasps")], [(owls, "Owls")])

  broken = broken_while_announcing(before: before, db => db.years.put(2028, Year {
    issues: 1,
    announcement: sues_record(passed_over: listed, titles: titles),
  }))

  expect broken
    == if listed == [chess] and titles == true_titles {
      none
    } else {
      "an announcement records who was passed over"
    }
}

test "an announcement records the limit that a loser met, and no other" {
  var before = sample_state()
  before.subjects.put(2, Subject { ..subject_by("ann"), details: details_of("Chess", [2028]) })
  before.subjects.put(1, Subject { ..subject_by("ann"), details: details_of("Bees", [2028]) })
  most = each(1, 2)
  _ = before.years.update(2028, year => { year.limits[:history] = most })

  met = rows.ThemeLimit { theme: :history, most }
  limit = each(some(met), none, some(rows.ThemeLimit { theme: :nature, most }))
  chess = PassedOver {
    subject: Heading { number: 2, title: "Chess" },
    votes: 0,
    rivals: [1],
    limit,
  }

  broken = broken_by("sue", before: before, db => {
    record = sues_record(passed_over: [chess], titles: [(1, "Bees")])
    _ = db.years.update(2028, year => { year.announcement = record })
    _ = db.subjects.update(1, subject => { subject.status = :announced(2028) })
  })

  is_true = limit == if most == 1 { some(met) } else { none }
  expect broken == if is_true { none } else { "an announcement records who was passed over" }
}
