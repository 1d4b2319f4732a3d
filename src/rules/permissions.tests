import ../helpers { details_of }

test "only the secretary can set someone else's name" {
  expect broken_by(each("ann", "sue"), db => db.names.put("ann", "Ann")) is none
  expect broken_by("bo", db => db.names.put("ann", "Ann"))
    == "only the secretary can set someone else's name"
}

test "only the secretary can change a year" {
  (year, rule) = (each(2028, 2030), "only the secretary can change a year")
  expect broken_by("sue", db => db.years.put(year, Year { issues: 2 })) is none
  expect broken_by("ann", db => db.years.put(year, Year { issues: 2 })) == rule
  expect broken_by("ann", db => db.years.remove(2028)) == rule
}

test "a subject keeps its proposer and its place in line" {
  rule = "a subject keeps its proposer and its place in line"
  expect broken_by("bo", db => db.subjects.put(2, subject_by("bo", title: "Owls"))) is none
  expect broken_by("bo", db => db.subjects.put(2, subject_by("ann"))) == rule
  expect broken_by("bo", db => db.subjects.put(0, subject_by("bo"))) == rule
  expect broken_by("sue", db => db.subjects.put(1, subject_by("sue"))) == rule
  expect broken_by("ann", db => db.subjects.remove(1)) == rule

  redated = Subject { ..subject_by("ann"), proposed_at: Moment.epoch() - 1h }
  expect broken_by("ann", db => db.subjects.put(each(1, 2), redated)) == rule
}

test "a new subject can't leave a gap, in which a later one would win ties against it" {
  expect broken_by("bo", db => db.subjects.put(each(3, 100), subject_by("bo")))
    == "a subject keeps its proposer and its place in line"
  expect broken_by(
    "bo",
    db => for number in [2, 3] {
      db.subjects.put(number, subject_by("bo", title: "Owls {number}"))
    },
  ) is none
}

test "only its proposer or the secretary can change a subject" {
  withdrawn = Subject { ..subject_by("ann"), status: :withdrawn }
  expect broken_by(each("ann", "sue"), db => db.subjects.put(1, withdrawn)) is none
  expect broken_by("bo", db => db.subjects.put(1, withdrawn))
    == "only its proposer or the secretary can change a subject"
}

test "only the secretary can reinstate a subject" {
  var before = sample_state()
  mark_subject(edit before, 1, :withdrawn)
  expect broken_by("sue", before: before, db => mark_subject(edit db, 1, :proposed)) is none
  expect broken_by("ann", before: before, db => mark_subject(edit db, 1, :proposed))
    == "only the secretary can reinstate a subject"
}

test "only the secretary can change the title or theme of a subject that others have voted for" {
  var before = sample_state()
  before.votes.remove((1, "bo"))
  voters: List<Text> = each([], ["ann"], ["bo"], ["ann", "bo"])
  for voter in voters { before.votes.put((1, voter), ()) }

  details = each(details_of("Wasps", [2028, 2029]), details_of("Bees", [2028, 2029], theme: :arts))
  changed = Subject { ..subject_by("ann"), details }
  expect broken_by("sue", before: before, db => db.subjects.put(1, changed)) is none
  expect broken_by("ann", before: before, db => db.subjects.put(1, changed))
    == if voters.has("bo") {
      "only the secretary can change the title or theme of a subject that others have voted for"
    } else {
      none
    }
}

test "only an open year can be ticked, but a tick can outlast its year" {
  rule = "only an open year can be ticked"
  var before = announced_state()
  before.years.put(2030, Year { issues: 1 })
  ticked = Subject { ..subject_by("ann"), details: details_of("Bees", [2028, 2030]) }
  expect broken_by("ann", before: before, db => db.subjects.put(2, ticked)) is none
  expect broken_by("ann", before: before, db => db.subjects.put(3, ticked)) == rule
  expect broken_by("ann", before: before, db => db.subjects.put(2, Subject {
    ..ticked,
    details: details_of("Bees", [2031]),
  })) == rule
}

test "a remark is its author's, but the secretary can delete it" {
  rule = "a remark is its author's, but the secretary can delete it"
  remark = Remark { author_id: "ann", at: Moment.epoch(), text: "Yes" }
  expect broken_by("ann", db => db.remarks.put((1, "a"), remark)) is none
  expect broken_by("sue", db => db.remarks.put((1, "a"), remark)) == rule
  backdated = Remark { ..remark, at: Moment.epoch() - 48h }
  expect broken_by("ann", db => db.remarks.put((1, "a"), backdated)) == rule

  var before = sample_state()
  before.remarks.put((1, "a"), remark)
  expect broken_by(each("ann", "sue"), before: before, db => db.remarks.remove((1, "a"))) is none
  expect broken_by("bo", before: before, db => db.remarks.remove((1, "a"))) == rule
  expect broken_by("sue", before: before, db => db.remarks.put((1, "a"), Remark {
    ..remark,
    text: "No",
  })) == rule
}
