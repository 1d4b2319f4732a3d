// Ann has three subjects. Bo and Di are for the first, Cy and Di for the second, and Ed for the
// third.
fn split_state() -> State {
  var db = sample_state()
  for number in [2, 3] { mark_subject(edit db, number, :proposed) }
  for vote in [(1, "di"), (2, "cy"), (2, "di"), (3, "ed")] { db.votes.put((vote.0, vote.1), ()) }
  db
}

fn merge_second_into_first(edit db: State) {
  mark_subject(edit db, 2, :merged(1))
  for member in ["cy", "di"] {
    db.votes.remove((2, member))
    db.votes.put((1, member), ())
  }
}

// Sue makes that merge, and another edit in the same change.
fn broken_while_merging(before: State = split_state(), make_edit: fn(edit State)) -> Text? {
  broken_by("sue", before: before, db => {
    merge_second_into_first(edit db)
    make_edit(edit db)
  })
}

const merging_rule =
  "only the secretary can merge a subject, as it stands, into another under consideration"

test "only the secretary can merge a subject, even one of the member's own" {
  expect broken_by("sue", before: split_state(), merge_second_into_first) is none
  expect broken_by("ann", before: split_state(), merge_second_into_first) == merging_rule
}

test "a merge is of two different subjects that are under consideration" {
  expect broken_while_merging(db => mark_subject(edit db, 2, :merged(each(2, 4)))) == merging_rule
  expect broken_while_merging(db => mark_subject(edit db, 1, :merged(2))) == merging_rule

  var before = split_state()
  mark_subject(edit before, each(1, 2), each(rows.Status.withdrawn, :announced(2028), :merged(3)))
  expect broken_while_merging(before: before, _ => {}) == merging_rule
}

test "a merge doesn't edit either subject" {
  expect broken_while_merging(db => {
    _ = db.subjects.update(each(1, 2), subject => { subject.details.story = "They sting." })
  }) == merging_rule
}

test "a merge loses nobody's support, not even the secretary's own" {
  var before = split_state()
  before.votes.put((each(1, 2), "sue"), ())
  expect broken_while_merging(before: before, db => db.votes.put((1, "sue"), ())) is none
  expect broken_while_merging(before: before, db => {
    db.votes.put((1, "sue"), ())
    db.votes.remove((1, each("bo", "cy", "di", "sue")))
  }) == "a merge loses nobody's support"
}

test "a merge moves no vote but the duplicate's, and only to the kept subject" {
  rule = "only a member can cast or take back their vote"
  expect broken_while_merging(db => db.votes.put((1, each("ann", "ed")), ())) == rule
  expect broken_while_merging(db => db.votes.put((3, "cy"), ())) == rule
  expect broken_while_merging(db => db.votes.remove((3, "ed"))) == rule
  expect broken_by("sue", before: split_state(), db => {
    db.votes.remove((2, "cy"))
    db.votes.put((1, "cy"), ())
  }) == rule
}

test "a merge of thousands of votes counts each member once" {
  var before = split_state()
  for i in 0..3_000 {
    before.votes.put((1, "member {i}"), ())
    before.votes.put((2, "member {i + 1_000}"), ())
  }

  expect broken_by("sue", before: before, db => {
    db.move_votes(2, 1)
    mark_subject(edit db, 2, :merged(1))
    expect [1, 2, 3].map(number => db.votes_for(number)) == [4_003, 0, 1]
  }) is none
}

test "a merged subject never changes, and can't be voted for" {
  var before = split_state()
  merge_second_into_first(edit before)
  status = each(rows.Status.proposed, :withdrawn, :announced(2028))
  expect broken_by("sue", before: before, db => mark_subject(edit db, 2, status))
    == "a merged subject never changes"

  rule = "voting ends when a subject is announced, withdrawn or merged"
  expect broken_by("bo", before: before, db => db.votes.put((2, "bo"), ())) == rule
  expect broken_while_merging(db => db.votes.put((2, "sue"), ())) == rule
}
