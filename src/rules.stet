// What each rule in `State.rules` asks of a change.
part of state

// ## Who changes what

fn is_by_secretary(tx: saved_state.Tx) -> Bool { tx.role >= Role.secretary.rank() }

fn names_are_own(before: State, after: State, tx: saved_state.Tx) -> Bool {
  is_by_secretary(tx) or after.names.all_changes(before.names, (id, _, _) => id == tx.user_id)
}

fn years_by_secretary(before: State, after: State, tx: saved_state.Tx) -> Bool {
  after.years.all_changes(before.years, (_, _, _) => is_by_secretary(tx))
}

// Ties go to the lower number, so nobody may slip a subject in ahead of the others. A new one takes
// the next number, and leaves no gap for a later one to fill.
fn origins_stay(before: State, after: State, tx: saved_state.Tx) -> Bool {
  after.subjects.all_changes(before.subjects, (number, was, now) => match (was, now) {
    (_, none) => false
    (none, some(added)) => added.proposer_id == tx.user_id
      and added.proposed_at == tx.now
      and before.subjects.size() < number <= after.subjects.size()
    (some(earlier), some(later)) =>
      later.proposer_id == earlier.proposer_id and later.proposed_at == earlier.proposed_at
  })
}

// This is what the numbering is for.
spec fn new_subjects_come_last(before: State, after: State) -> Bool {
  every added: Int {
    every earlier: Int {
      if before.subjects.row(added) is none
          and after.subjects.row(added) is not none
          and before.subjects.row(earlier) is not none {
        earlier < added
      }
    }
  }
}

fn subjects_by_owners(before: State, after: State, tx: saved_state.Tx) -> Bool {
  is_by_secretary(tx)
    or after.subjects.all_old_rows(before.subjects, subject => subject.proposer_id == tx.user_id)
}

fn remarks_are_own(before: State, after: State, tx: saved_state.Tx) -> Bool {
  after.remarks.all_changes(before.remarks, (_, was, now) => match (was, now) {
    (none, some(added)) => added.author_id == tx.user_id
    (some(deleted), none) => deleted.author_id == tx.user_id or is_by_secretary(tx)
    else => false
  })
}

// ## Votes

fn votes_are_own(before: State, after: State, tx: saved_state.Tx) -> Bool {
  after.votes.all_changes(before.votes, (key, _, _) => key.1 == tx.user_id)
}

fn voting_is_open(before: State, after: State) -> Bool {
  after.votes.all_changes(before.votes, (key, _, _) => {
    before.subjects.get(key.0)?.status == :proposed
      and after.subjects.get(key.0)?.status == :proposed
  })
}

// ## Announcements

fn years_are_final(before: State, after: State) -> Bool {
  after.years.all_old_rows(before.years, year => year.announcement is none)
}

fn subjects_are_final(before: State, after: State) -> Bool {
  after.subjects.all_old_rows(before.subjects, subject => subject.status is not :announced(_))
}

fn joins_only_at_announcement(before: State, after: State) -> Bool {
  after.subjects.all_new_values(
    before.subjects,
    subject => subject.status,
    status => match status {
      :announced(year) => before.is_open(year) and after.is_announced(year)
      else => true
    },
  )
}

// The rules above look at how a row was, so they don't cover the change that announces it.
fn announces_as_it_stood(before: State, after: State) -> Bool {
  after.years.all_changes(before.years, (_, was, now) => {
    now?.announcement is none or was?.issues == now?.issues
  })
    and after.subjects.all_changes(before.subjects, (_, was, now) => match now {
      some(chosen) if chosen.status is :announced(_) => was
        == Subject { ..chosen, status: :proposed }
      else => true
    })
}

fn announcements_are_signed(before: State, after: State, tx: saved_state.Tx) -> Bool {
  after.years.all_changes(before.years, (_, _, now) => {
    record = now?.announcement else return true
    record.by_id == tx.user_id and record.at == tx.now
  })
}

fn years_go_in_order(before: State, after: State) -> Bool {
  after.years.all_changes(before.years, (year, _, _) => {
    if after.is_announced(year) {
      after.years.all().before(year).keys().all(earlier => before.is_announced(earlier))
    } else {
      not after.years.all().after(year).keys().any(later => after.is_announced(later))
    }
  })
}

fn announces_the_plan(before: State, after: State) -> Bool {
  after.years.all_changes(before.years, (year, _, _) => {
    if not after.is_announced(year) { return true }
    plan = planning.current_plan(before)
    after.subjects.all().to_list().all(((number, subject)) => {
      was_planned = plan.ranked.find_where(it => it.number == number) is some(rank)
        and plan.places[rank] == year
      was_planned == (subject.status == :announced(year))
    })
  })
}

fn records_who_lost(before: State, after: State) -> Bool {
  after.years.all_changes(before.years, (year, _, now) => {
    record = now?.announcement else return true
    before.lists_the_losers(planning.current_plan(before), year, record.passed_over)
  })
}

// These are all the subjects that were ticked for the year and left out, best supported first, each
// with its votes and its rivals.
pub fn State.lists_the_losers(self, plan: Plan, year: Int, listed: [PassedOver]) -> Bool {
  var count = 0
  for rank, contender in plan.ranked {
    if plan.places[rank] is not none or not contender.years.has(year) { continue }
    loser = listed.get(count) else return false
    is_right = loser.subject.number == contender.number
      and loser.votes == @votes_for(contender.number)
      and loser.rivals.map(it => it.number)
        == plan.turns[rank].rivals.map(it => Int(plan.ranked[it].number))
      and @has_title(loser.subject)
      and loser.rivals.all(it => @has_title(it))
    if not is_right { return false }
    count += 1
  }

  count == listed.size
}

fn State.has_title(self, heading: Heading) -> Bool {
  @subjects.get(heading.number)?.details.title == heading.title
}

// ## How the rows agree
// A start tests these on all the rows, so they also cover what an earlier release saved.

fn numbers_have_no_gaps(before: State, after: State) -> Bool {
  after.subjects.all_changes(before.subjects, (number, was, now) => {
    now is not none and (was is not none or 1 <= number <= after.subjects.size())
  })
}

spec fn State.is_valid(self) -> Bool {
  every number: Int {
    if @subjects.row(number) is not none { 1 <= number <= @subjects.size() }
  }
}

pub proof fn new_state_is_valid() { claim State {}.is_valid() }
