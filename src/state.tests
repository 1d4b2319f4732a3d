// These tests break each rule in `State.rules` on purpose. The mutations never do, so nothing else
// would notice if a rule were weakened or removed.

import ./subjects { details_of }

fn subject_by(proposer_id: Str) -> Subject {
  Subject { proposer_id, proposed_at: Moment.epoch(), details: details_of("Bees", [2028, 2029]) }
}

// Ann has proposed one subject, and Bo has voted for it.
fn sample_state() -> State {
  var sample = State {}
  sample.years.insert(2028, Year { issues: 1 })
  sample.years.insert(2029, Year { issues: 1 })
  sample.subjects.insert(1, subject_by("ann"))
  sample.votes.insert((1, "bo"), ())
  sample
}

// Returns the name of the rule that this edit breaks. Sue is the secretary.
fn broken_by(user_id: Str, make_edit: fn(edit State)) -> Text? {
  before = sample_state()
  role = if user_id == "sue" { Role.secretary } else { Role.member }
  var after = copy before, tx = saved_state.fake_tx(user_id, Moment.epoch(), role.rank())
  make_edit(edit after)
  saved_state.run_rules(before, after, edit tx)
  tx.broken_rule.map(error => "{error.text()}")
}

test "only the secretary can set someone else's name" {
  expect broken_by(each("ann", "sue"), db => db.names.put("ann", "Ann")) is none
  expect broken_by("bo", db => db.names.put("ann", "Ann"))
    == "only the secretary can set someone else's name"
}

test "only the secretary can change a year" {
  (year, rule) = (each(2028, 2030), "only the secretary can change a year")
  expect broken_by("sue", db => db.years.put(year, Year { issues: 2 })) is none
  expect broken_by("ann", db => db.years.put(year, Year { issues: 2 })) == rule
  expect broken_by("ann", db => db.years.remove(2028)) == rule
}

test "a subject keeps its proposer and its place in line" {
  rule = "a subject keeps its proposer and its place in line"
  expect broken_by("bo", db => db.subjects.put(2, subject_by("bo"))) is none
  expect broken_by("bo", db => db.subjects.put(2, subject_by("ann"))) == rule
  expect broken_by("bo", db => db.subjects.put(0, subject_by("bo"))) == rule
  expect broken_by("sue", db => db.subjects.put(1, subject_by("sue"))) == rule
  expect broken_by("ann", db => db.subjects.remove(1)) == rule
}

test "only a member can cast or take back their vote" {
  rule = "only a member can cast or take back their vote"
  expect broken_by("ann", db => db.votes.put((1, "ann"), ())) is none
  expect broken_by("bo", db => db.votes.remove((1, "bo"))) is none
  expect broken_by(each("bo", "sue"), db => db.votes.put((1, "ann"), ())) == rule
  expect broken_by(each("ann", "sue"), db => db.votes.remove((1, "bo"))) == rule
}

test "only its proposer or the secretary can change a subject" {
  withdrawn = Subject { ..subject_by("ann"), status: :withdrawn }
  expect broken_by(each("ann", "sue"), db => db.subjects.put(1, withdrawn)) is none
  expect broken_by("bo", db => db.subjects.put(1, withdrawn))
    == "only its proposer or the secretary can change a subject"
}
