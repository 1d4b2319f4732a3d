// The tests behind the rules about announcements in `State.rules`.
part of state

pub fn State.is_open(self, year: Int) -> Bool {
  @years.get(year) is some(row) and row.announcement is none
}

pub fn State.is_announced(self, year: Int) -> Bool {
  @years.get(year) is some(row) and row.announcement is not none
}

fn joins_only_at_announcement(before: State, after: State) -> Bool {
  after.subjects.all_new_values(
    before.subjects,
    subject => subject.status,
    status => match status {
      :announced(year) => before.is_open(year) and after.is_announced(year)
      else => true
    },
  )
}

fn years_go_in_order(before: State, after: State) -> Bool {
  after.years.all_changes(before.years, (year, _, _) => {
    if after.is_announced(year) {
      after.years.all().before(year).keys().all(earlier => before.is_announced(earlier))
    } else {
      not after.years.all().after(year).keys().any(later => after.is_announced(later))
    }
  })
}

fn announces_the_plan(before: State, after: State) -> Bool {
  after.years.all_changes(before.years, (year, _, _) => {
    if not after.is_announced(year) { return true }
    plan = planning.current_plan(before)
    after.subjects.all().to_list().all(((number, subject)) => {
      was_planned = plan.ranked.find_where(it => it.number == number) is some(rank)
        and plan.places[rank] == year
      was_planned == (subject.status == :announced(year))
    })
  })
}
