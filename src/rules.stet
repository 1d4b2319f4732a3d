// What each rule in `State.rules` asks of a change.
part of state

// ## Announcements

fn years_are_final(before: State, after: State) -> Bool {
  after.years.all_old_rows(before.years, year => year.announcement is none)
}

fn subjects_are_final(before: State, after: State) -> Bool {
  after.subjects.all_old_rows(before.subjects, subject => subject.status is not :announced(_))
}

fn joins_only_at_announcement(before: State, after: State) -> Bool {
  after.subjects.all_new_values(
    before.subjects,
    subject => subject.status,
    status => match status {
      :announced(year) => before.is_open(year) and after.is_announced(year)
      else => true
    },
  )
}

// The rules above look at how a row was, so they don't cover the change that announces it.
fn announces_as_it_stood(before: State, after: State) -> Bool {
  after.years.all_changes(before.years, (_, was, now) => {
    now?.announcement is none or (was?.issues == now?.issues and was?.limits == now?.limits)
  })
    and after.subjects.all_changes(before.subjects, (_, was, now) => match now {
      some(chosen) if chosen.status is :announced(_) => was
        == Subject { ..chosen, status: :proposed }
      else => true
    })
}

fn announcements_are_signed(before: State, after: State, tx: saved_state.Tx) -> Bool {
  after.years.all_changes(before.years, (_, _, now) => {
    record = now?.announcement else return true
    record.by_id == tx.user_id and record.at == tx.now
  })
}

fn years_go_in_order(before: State, after: State) -> Bool {
  claim if every year: Int {
    identical(before.years.row(year), after.years.row(year)) or is_in_turn(before, after, year)
  } {
    result
  }

  after.years.all_changes(before.years, (year, _, _) => {
    if after.is_announced(year) {
      after.years.all().before(year).keys().all(earlier => before.is_announced(earlier))
    } else {
      not after.years.all().after(year).keys().any(later => after.is_announced(later))
    }
  })
}

spec fn is_in_turn(before: State, after: State, year: Int) -> Bool {
  every other: Int {
    if after.is_announced(year) {
      other >= year or after.years.row(other) is none or before.is_announced(other)
    } else {
      other <= year or not after.is_announced(other)
    }
  }
}

fn announces_the_plan(before: State, after: State) -> Bool {
  after.years.all_changes(before.years, (year, _, _) => {
    if not after.is_announced(year) { return true }
    after.has_announced_just(planning.current_plan(before), year)
  })
}

fn State.has_announced_just(self, plan: Plan, year: Int) -> Bool {
  claim result == every (number, subject) in @subjects.entries() {
    plan.puts_in(number, year) == (subject.status == :announced(year))
  }

  @subjects.all().to_list().all(((number, subject)) => {
    plan.puts_in(number, year) == (subject.status == :announced(year))
  })
}

fn records_who_lost(before: State, after: State) -> Bool {
  after.years.all_changes(before.years, (year, _, now) => {
    record = now?.announcement else return true
    plan = planning.current_plan(before)
    before.lists_the_losers(plan, year, record.passed_over.value)
      and before.has_the_titles(record.passed_over.value, record.rival_titles.value)
  })
}

// These are all the subjects that were ticked for the year and left out, best supported first, each
// with its votes, its rivals and any limit that it met.
pub fn State.lists_the_losers(self, plan: Plan, year: Int, listed: [PassedOver]) -> Bool {
  proved require plan.places.size == plan.ranked.size

  (ranks, rooms) = (plan.losers_of(year), planning.open_rooms(self))
  listed.size == ranks.size and every i, rank in ranks {
    @is_true_loss(plan, rank, listed[i])
      and listed[i].limit == prospects.limit_met(rooms, plan, rank, year)
  }
}

pub fn State.is_true_loss(self, plan: Plan, rank: Size, loss: PassedOver) -> Bool {
  rivals = (plan.turns.get(rank) else return false).rivals
  @is_heading_at(plan, rank, loss.subject)
    and loss.votes == @votes_for(loss.subject.number)
    and loss.rivals.size == rivals.size
    and every i, rival in rivals { plan.ranked.get(rival)?.number == loss.rivals[i] }
}

// Every rival has a title here, and each is the one that's saved.
pub fn State.has_the_titles(self, losses: [PassedOver], titles: Map<Int, Text>) -> Bool {
  losses.all(loss => loss.rivals.all(rival => titles.has(rival)))
    and every number, title in titles { @subjects.get(number)?.details.title == title }
}

pub fn State.is_heading_at(self, plan: Plan, rank: Size, heading: Heading) -> Bool {
  plan.ranked.get(rank) is some(contender)
    and contender.number == heading.number
    and @subjects.get(heading.number)?.details.title == heading.title
}

// ## How the rows agree
// A start tests these on all the rows, so they also cover what an earlier release saved.

fn numbers_have_no_gaps(before: State, after: State) -> Bool {
  after.subjects.all_changes(before.subjects, (number, was, now) => {
    now is not none and (was is not none or 1 <= number <= after.subjects.size())
  })
}

// There are only a few dozen years, so this reads them all.
fn announced_years_come_first(after: State) -> Bool {
  claim if result { after.has_announced_in_order() }

  years = after.years.all().keys()
  first_open = years.filter(year => after.is_open(year)).min() else return true
  years.all(year => year < first_open or after.is_open(year))
}

fn announced_where_ticked(before: State, after: State) -> Bool {
  after.subjects.all_changes(before.subjects, (_, _, now) => {
    after.is_where_ticked(now else return true)
  })
}

fn State.is_where_ticked(self, subject: Subject) -> Bool {
  :announced(year) = subject.status else return true
  @is_announced(year) and subject.details.years.any(tick => tick == year)
}

// This doesn't ask the planner, so it would catch a mistake that the planner and the rules shared.
fn lineups_fit(before: State, after: State) -> Bool {
  after.years.all_changes(before.years, (year, _, now) => match now {
    some(saved) if saved.announcement is not none =>
      1 <= after.subjects.all().values().count(it => it.status == :announced(year)) <= saved.issues
    else => true
  })
}

// Nor does this.
fn lineups_keep_limits(before: State, after: State) -> Bool {
  after.years.all_changes(before.years, (year, _, now) => match now {
    some(saved) if saved.announcement is not none and not saved.limits.is_empty() => {
      issued = after.subjects.all().values().filter(it => it.status == :announced(year))
      saved.limits.all((theme, most) => issued.count(it => it.details.theme == theme) <= most)
    }
    else => true
  })
}

// What's true of all the rows, whenever the invariants have passed.
pub spec fn State.is_valid(self) -> Bool {
  @is_numbered_from_one() and @has_announced_in_order() and @has_announced_where_ticked()
}

spec fn State.is_numbered_from_one(self) -> Bool {
  every number: Int {
    if @subjects.row(number) is not none { 1 <= number <= @subjects.size() }
  }
}

spec fn State.has_announced_in_order(self) -> Bool {
  every open: Int {
    every announced: Int {
      if @is_open(open) and @is_announced(announced) { announced < open }
    }
  }
}

pub spec fn State.has_announced_where_ticked(self) -> Bool {
  every number: Int {
    if @subjects.row(number) is some(subject) { @is_where_ticked(subject) }
  }
}

pub proof fn new_state_is_valid() { claim State {}.is_valid() }
