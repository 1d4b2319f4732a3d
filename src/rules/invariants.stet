// How the rows have to agree, as `State.invariants` lists. A start tests these on all the rows, so
// they also cover what an earlier release saved.
part of state

fn numbers_have_no_gaps(before: State, after: State) -> Bool {
  after.subjects.all_changes(before.subjects, (number, was, now) => {
    now is not none and (was is not none or 1 <= number <= after.subjects.size())
  })
}

// There are only a few dozen years, so this reads them all.
fn announced_years_come_first(after: State) -> Bool {
  claim if result { after.has_announced_in_order() }

  years = after.years.all().keys()
  first_open = years.filter(year => after.is_open(year)).min() else return true
  years.all(year => year < first_open or after.is_open(year))
}

fn announced_where_ticked(before: State, after: State) -> Bool {
  after.subjects.all_changes(before.subjects, (_, _, now) => {
    after.is_where_ticked(now else return true)
  })
}

fn State.is_where_ticked(self, subject: Subject) -> Bool {
  :announced(year) = subject.status else return true
  @is_announced(year) and subject.details.years.any(tick => tick == year)
}

// This doesn't ask the planner, so it would catch a mistake that the planner and the rules shared.
fn lineups_fit(before: State, after: State) -> Bool {
  after.years.all_changes(before.years, (year, _, now) => match now {
    some(saved) if saved.announcement is not none =>
      1 <= after.subjects.all().values().count(it => it.status == :announced(year)) <= saved.issues
    else => true
  })
}

// Nor does this.
fn lineups_keep_limits(before: State, after: State) -> Bool {
  after.years.all_changes(before.years, (year, _, now) => match now {
    some(saved) if saved.announcement is not none and not saved.limits.is_empty() => {
      issued = after.subjects.all().values().filter(it => it.status == :announced(year))
      saved.limits.all((theme, most) => issued.count(it => it.details.theme == theme) <= most)
    }
    else => true
  })
}

// What's true of all the rows, whenever the invariants have passed.
pub spec fn State.is_valid(self) -> Bool {
  @is_numbered_from_one() and @has_announced_in_order() and @has_announced_where_ticked()
}

spec fn State.is_numbered_from_one(self) -> Bool {
  every number: Int {
    if @subjects.row(number) is not none { 1 <= number <= @subjects.size() }
  }
}

spec fn State.has_announced_in_order(self) -> Bool {
  every open: Int {
    every announced: Int {
      if @is_open(open) and @is_announced(announced) { announced < open }
    }
  }
}

pub spec fn State.has_announced_where_ticked(self) -> Bool {
  every number: Int {
    if @subjects.row(number) is some(subject) { @is_where_ticked(subject) }
  }
}

pub proof fn new_state_is_valid() { claim State {}.is_valid() }
