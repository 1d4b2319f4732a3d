// The rules on announcing a year, and on what's final afterwards.
part of state

fn check_announcements(before: State, after: State, edit tx: saved_state.Tx) {
  kept_final_years =
    tx.keeps_rule("an announced year never changes", years_are_final(before, after))
  proved require kept_final_years

  kept_final_subjects =
    tx.keeps_rule("an announced subject never changes", subjects_are_final(before, after))
  proved require kept_final_subjects

  kept_lineups = tx.keeps_rule(
    "a year only gains subjects as it's announced",
    joins_only_at_announcement(before, after),
  )
  proved require kept_lineups

  kept_as_it_stood = tx.keeps_rule(
    "a year and its subjects are announced just as they stood",
    announces_as_it_stood(before, after),
  )
  proved require kept_as_it_stood

  kept_signed = tx.keeps_rule(
    "an announcement says who made it, and when",
    announcements_are_signed(before, after, tx),
  )
  proved require kept_signed

  // These three are proved for any rows that have passed `invariants`.
  (is_in_order, is_as_planned) =
    (years_go_in_order(before, after), announces_the_plan(before, after))
  has_record = records_who_lost(before, after)
  tx.guard_rule("years are announced one at a time, in order", is_in_order)
  tx.guard_rule("what's announced is what the plan had", is_as_planned)
  tx.guard_rule("an announcement records who was passed over", has_record)
  if not tx.skips_proof {
    proved require if before.is_valid() { is_in_order }
    proved require if before.is_valid() { is_as_planned }
    proved require has_record
  }
}

fn years_are_final(before: State, after: State) -> Bool {
  after.years.all_old_rows(before.years, year => year.announcement is none)
}

fn subjects_are_final(before: State, after: State) -> Bool {
  after.subjects.all_old_rows(before.subjects, subject => subject.status is not :announced(_))
}

fn joins_only_at_announcement(before: State, after: State) -> Bool {
  after.subjects.all_new_values(
    before.subjects,
    subject => subject.status,
    status => match status {
      :announced(year) => before.is_open(year) and after.is_announced(year)
      else => true
    },
  )
}

// The rules above look at how a row was, so they don't cover the change that announces it.
fn announces_as_it_stood(before: State, after: State) -> Bool {
  after.years.all_changes(before.years, (_, was, now) => {
    now?.announcement is none or (was?.issues == now?.issues and was?.limits == now?.limits)
  })
    and after.subjects.all_changes(before.subjects, (_, was, now) => match now {
      some(chosen) if chosen.status is :announced(_) => was
        == Subject { ..chosen, status: :proposed }
      else => true
    })
}

fn announcements_are_signed(before: State, after: State, tx: saved_state.Tx) -> Bool {
  after.years.all_changes(before.years, (_, _, now) => {
    record = now?.announcement else return true
    record.by_id == tx.user_id and record.at == tx.now
  })
}

fn years_go_in_order(before: State, after: State) -> Bool {
  claim if every year: Int {
    identical(before.years.row(year), after.years.row(year)) or is_in_turn(before, after, year)
  } {
    result
  }

  after.years.all_changes(before.years, (year, _, _) => {
    if after.is_announced(year) {
      after.years.all().before(year).keys().all(earlier => before.is_announced(earlier))
    } else {
      not after.years.all().after(year).keys().any(later => after.is_announced(later))
    }
  })
}

spec fn is_in_turn(before: State, after: State, year: Int) -> Bool {
  every other: Int {
    if after.is_announced(year) {
      other >= year or after.years.row(other) is none or before.is_announced(other)
    } else {
      other <= year or not after.is_announced(other)
    }
  }
}

fn announces_the_plan(before: State, after: State) -> Bool {
  after.years.all_changes(before.years, (year, _, _) => {
    if not after.is_announced(year) { return true }
    after.has_announced_just(planning.current_plan(before), year)
  })
}

fn State.has_announced_just(self, plan: Plan, year: Int) -> Bool {
  claim result == every (number, subject) in @subjects.entries() {
    plan.puts_in(number, year) == (subject.status == :announced(year))
  }

  @subjects.all().to_list().all(((number, subject)) => {
    plan.puts_in(number, year) == (subject.status == :announced(year))
  })
}

fn records_who_lost(before: State, after: State) -> Bool {
  after.years.all_changes(before.years, (year, _, now) => {
    record = now?.announcement else return true
    plan = planning.current_plan(before)
    before.lists_the_losers(plan, year, record.passed_over.value)
      and before.has_the_titles(record.passed_over.value, record.rival_titles.value)
  })
}

// These are all the subjects that were ticked for the year and left out, best supported first, each
// with its votes, its rivals and any limit that it met.
pub fn State.lists_the_losers(self, plan: Plan, year: Int, listed: [PassedOver]) -> Bool {
  proved require plan.places.size == plan.ranked.size

  (ranks, rooms) = (plan.losers_of(year), planning.open_rooms(self))
  listed.size == ranks.size and every i, rank in ranks {
    @is_true_loss(plan, rank, listed[i])
      and listed[i].limit == prospects.limit_met(rooms, plan, rank, year)
  }
}

pub fn State.is_true_loss(self, plan: Plan, rank: Size, loss: PassedOver) -> Bool {
  rivals = (plan.turns.get(rank) else return false).rivals
  @is_heading_at(plan, rank, loss.subject)
    and loss.votes == @votes_for(loss.subject.number)
    and loss.rivals.size == rivals.size
    and every i, rival in rivals { plan.ranked.get(rival)?.number == loss.rivals[i] }
}

// Every rival has a title here, and each is the one that's saved.
pub fn State.has_the_titles(self, losses: [PassedOver], titles: Map<Int, Text>) -> Bool {
  losses.all(loss => loss.rivals.all(rival => titles.has(rival)))
    and every number, title in titles { @subjects.get(number)?.details.title == title }
}

pub fn State.is_heading_at(self, plan: Plan, rank: Size, heading: Heading) -> Bool {
  plan.ranked.get(rank) is some(contender)
    and contender.number == heading.number
    and @subjects.get(heading.number)?.details.title == heading.title
}
