import ../helpers { details_of }

test "no subject is given the title of another that's under consideration" {
  var before = sample_state()
  status = each(rows.Status.proposed, :withdrawn, :announced(2028), :merged(2))
  mark_subject(edit before, 1, status)
  twin = subject_by("sue", title: "B E E S")
  was = each(
    none,
    some(subject_by("sue", title: "Owls")),
    some(Subject { ..twin, status: :withdrawn }),
  )
  if was is some(earlier) { before.subjects.put(2, earlier) }

  expect broken_by("sue", before: before, db => db.subjects.put(2, twin))
    == if status is :proposed {
      "no subject is given the title of another that's under consideration"
    } else {
      none
    }
}

test "twins that were saved earlier can be edited, but two new ones can't come in together" {
  var before = sample_state()
  before.subjects.put(2, subject_by("ann", title: "B E E S"))
  expect broken_by("ann", before: before, db => {
    _ = db.subjects.update(each(1, 2), subject => { subject.details.story = "They sting." })
  }) is none

  expect broken_by(
    "bo",
    db => for number in [2, 3] { db.subjects.put(number, subject_by("bo", title: "Owls")) },
  ) == "no subject is given the title of another that's under consideration"
}

const anniversary_rule = "an anniversary is of a year before every year that's ticked"

fn anniversary_subject(event: Int, ticks: [Int]) -> Subject {
  details = details_of("Comet", ticks)
  Subject {
    ..subject_by("ann"),
    details: rows.Details { ..details, anniversary_of: rows.AnniversaryYear(event) },
  }
}

test "an anniversary is of a year before every year that's ticked" {
  var before = sample_state()
  if each(false, true) { before.subjects.put(2, anniversary_subject(1928, [2029])) }
  event = each(2027, 2028, 2029, 2500)
  ticks: List<Int> = each([2028, 2029], [2029, 2028])
  expect broken_by(
    "ann",
    before: before,
    db => db.subjects.put(2, anniversary_subject(event, ticks)),
  ) == if event == 2027 { none } else { anniversary_rule }
}

test "one that was saved earlier only has to be put right if it or the ticks change" {
  var before = sample_state()
  before.subjects.put(2, anniversary_subject(2500, [2028]))
  expect broken_by("ann", before: before, db => {
    _ = db.subjects.update(2, subject => { subject.details.story = "It's bright." })
  }) is none

  changed = each(anniversary_subject(2499, [2028]), anniversary_subject(2500, [2028, 2029]))
  expect broken_by("ann", before: before, db => db.subjects.put(2, changed)) == anniversary_rule
}
