// A start compares the saved rows with an empty State.

test "saved rows whose numbers have a gap are found at a start" {
  var saved = State {}
  numbers: List<Int> = each([1, 2], [0, 1], [1, 3], [2])
  for number in numbers { saved.subjects.put(number, subject_by("ann")) }
  expect numbers_have_no_gaps(State {}, saved) == (numbers == [1, 2])
}

test "an open year that comes before an announced one is found at a start" {
  var saved = sample_state()
  year = each(2027, 2028, 2029, 2030)
  mark_year(edit saved, year)
  expect announced_years_come_first(saved) == (year <= 2028)
}

test "a subject in a year that's open or isn't ticked for it is found at a start" {
  var saved = announced_state()
  mark_year(edit saved, 2027)
  year = each(2027, 2028, 2029)
  mark_subject(edit saved, 2, :announced(year))
  expect announced_where_ticked(State {}, saved) == (year == 2028)
}

test "an announced year that's empty or overfull is found at a start" {
  var saved = sample_state()
  mark_year(edit saved, 2028)
  count = each(0, 1, 2)
  for i in 0..count { mark_subject(edit saved, i + 1, :announced(2028)) }
  expect lineups_fit(State {}, saved) == (count == 1)
}

test "an announced year that's over a limit is found at a start" {
  (theme, count) = (each(rows.Theme.history, :nature), each(1, 2, 3))
  var saved = State {}, year = Year { issues: 3, announcement: sues_record() }
  year.limits[theme] = 2
  saved.years.put(2028, year)
  for i in 0..count { mark_subject(edit saved, i + 1, :announced(2028)) }
  expect lineups_keep_limits(State {}, saved) == (theme == :nature or count <= 2)
}
