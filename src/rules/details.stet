// The rules on what a subject says. An earlier release may have saved subjects that break these, so
// they only look at what changes.
part of state

fn check_details(before: State, after: State, edit tx: saved_state.Tx) {
  kept_titles_apart = tx.keeps_rule(
    "no subject is given the title of another that's under consideration",
    titles_stay_apart(before, after),
  )
  proved require kept_titles_apart

  kept_anniversaries = tx.keeps_rule(
    "an anniversary is of a year before every year that's ticked",
    anniversaries_follow_events(before, after),
  )
  proved require kept_anniversaries
}

fn titles_stay_apart(before: State, after: State) -> Bool {
  after.subjects.all_changes(before.subjects, (number, was, now) => {
    subject = now else return true
    subject.status is not :proposed
      or (was?.status == :proposed and was?.details.title == subject.details.title)
      or after.twin_title(number, subject.details.title) is none
  })
}

// The title of another subject that's under consideration, if it counts as the same as this one.
pub fn State.twin_title(self, number: Int, title: Str) -> Text? {
  claim (result is none) == every other: Int {
    if other != number and @subjects.row(other) is some(saved) and saved.status is :proposed {
      titles.key_of(saved.details.title) != titles.key_of(title)
    }
  }

  title_key = titles.key_of(title)
  for row in @subjects.all() {
    other = row.value()
    if row.key() == number or other.status is not :proposed { continue }
    if titles.key_of(other.details.title) == title_key { return copy other.details.title }
  }

  none
}

fn anniversaries_follow_events(before: State, after: State) -> Bool {
  after.subjects.all_changes(before.subjects, (_, was, now) => {
    details = (now else return true).details
    event = details.anniversary_of else return true
    details.years.all(year => event < year)
      or (was?.details.anniversary_of == event and was?.details.years == details.years)
  })
}
