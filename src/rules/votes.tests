test "only a member can cast or take back their vote" {
  rule = "only a member can cast or take back their vote"
  expect broken_by("ann", db => db.votes.put((1, "ann"), ())) is none
  expect broken_by("bo", db => db.votes.remove((1, "bo"))) is none
  expect broken_by(each("bo", "sue"), db => db.votes.put((1, "ann"), ())) == rule
  expect broken_by(each("ann", "sue"), db => db.votes.remove((1, "bo"))) == rule
}

test "voting ends when a subject is announced, withdrawn or merged" {
  expect broken_after_announcing(db => db.votes.put((2, "sue"), ())) is none
  expect broken_after_announcing(db => db.votes.put((each(1, 3), "sue"), ()))
    == "voting ends when a subject is announced, withdrawn or merged"
}
