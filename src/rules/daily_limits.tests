test "a member adds only so many subjects a day" {
  (user, earlier_user) = (each("bo", "sue"), each("bo", "sue"))
  (count, age) = (each(99, 100, 150), each(0s, 24h - 1ms, 24h))
  var before = sample_state()
  earlier = Subject { ..subject_by(earlier_user), proposed_at: Moment.epoch() - age }
  for i in 0..count { before.subjects.put(2 + i, earlier) }

  is_over = user == "bo" and earlier_user == "bo" and count >= 100 and age < 24h
  added = subject_by(user, title: "Owls")
  expect broken_by(user, before: before, db => db.subjects.put(2 + count, added))
    == if is_over { "You can propose up to 100 subjects in 24 hours." } else { none }
  expect broken_by(earlier_user, before: before, db => db.subjects.put(2, Subject {
    ..earlier,
    status: :withdrawn,
  })) is none
}

test "a member adds only so many remarks a day" {
  (user, earlier_user) = (each("bo", "sue"), each("bo", "sue"))
  (count, age) = (each(299, 300, 350), each(0s, 24h - 1ms, 24h))
  var before = sample_state()
  earlier = Remark { author_id: earlier_user, at: Moment.epoch() - age, text: "Yes" }
  for i in 0..count { before.remarks.put((i % 2, "{i}"), earlier) }

  remark = Remark { author_id: user, at: Moment.epoch(), text: "No" }
  is_over = user == "bo" and earlier_user == "bo" and count >= 300 and age < 24h
  expect broken_by(user, before: before, db => db.remarks.put((1, "new"), remark))
    == if is_over { "You can post up to 300 remarks in 24 hours." } else { none }
  expect broken_by(earlier_user, before: before, db => db.remarks.remove((1, "1"))) is none
}
