// What the tests in rules/ share. They break each rule on purpose. The mutations never do, so
// nothing else would notice if a rule were weakened or removed.
import ./helpers { details_of }

fn subject_by(proposer_id: Str, title: Str = "Bees") -> Subject {
  Subject { proposer_id, proposed_at: Moment.epoch(), details: details_of(title, [2028, 2029]) }
}

// Ann has proposed one subject, and Bo has voted for it.
fn sample_state() -> State {
  var sample = State {}
  sample.years.insert(2028, Year { issues: 1 })
  sample.years.insert(2029, Year { issues: 1 })
  sample.subjects.insert(1, subject_by("ann"))
  sample.votes.insert((1, "bo"), ())
  sample
}

// Returns the name of the rule that this edit breaks, or its message if it has one. Sue is the
// secretary.
fn broken_by(user_id: Str, before: State = sample_state(), make_edit: fn(edit State)) -> Text? {
  role = if user_id == "sue" { Role.secretary } else { Role.member }
  var after = copy before, tx = saved_state.fake_tx(user_id, Moment.epoch(), role.rank())
  make_edit(edit after)
  saved_state.run_rules(before, after, edit tx)
  tx.broken_rule.map(error => "{error.text()}")
}

fn sues_record(
  passed_over: List<PassedOver> = [],
  titles: List<(Int, Text)> = [],
) -> rows.Announcement {
  rows.Announcement {
    at: Moment.epoch(),
    by_id: "sue",
    passed_over: Frozen.of(passed_over),
    rival_titles: Frozen.of(Map.of(titles, it => it)),
  }
}

fn mark_year(edit db: State, year: Int) {
  db.years.put(year, Year { issues: 1, announcement: sues_record() })
}

fn mark_subject(edit db: State, number: Int, status: rows.Status) {
  db.subjects.put(number, Subject { ..subject_by("ann"), status })
}

// 2028 has been announced with Ann's subject, and she has proposed another.
fn announced_state() -> State {
  var db = sample_state()
  mark_year(edit db, 2028)
  mark_subject(edit db, 1, :announced(2028))
  mark_subject(edit db, 2, :proposed)
  db
}

fn broken_after_announcing(make_edit: fn(edit State)) -> Text? {
  broken_by("sue", before: announced_state(), make_edit)
}
