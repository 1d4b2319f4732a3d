// What each rule in `State.rules` asks of a change.
part of state

// ## Who changes what

fn is_by_secretary(tx: saved_state.Tx) -> Bool { tx.role >= Role.secretary.rank() }

fn names_are_own(before: State, after: State, tx: saved_state.Tx) -> Bool {
  is_by_secretary(tx) or after.names.all_changes(before.names, (id, _, _) => id == tx.user_id)
}

fn years_by_secretary(before: State, after: State, tx: saved_state.Tx) -> Bool {
  after.years.all_changes(before.years, (_, _, _) => is_by_secretary(tx))
}

// Ties go to the lower number, so nobody may slip a subject in ahead of the others. A new one takes
// the next number, and leaves no gap for a later one to fill.
fn origins_stay(before: State, after: State, tx: saved_state.Tx) -> Bool {
  after.subjects.all_changes(before.subjects, (number, was, now) => match (was, now) {
    (_, none) => false
    (none, some(added)) => added.proposer_id == tx.user_id
      and added.proposed_at == tx.now
      and before.subjects.size() < number <= after.subjects.size()
    (some(earlier), some(later)) =>
      later.proposer_id == earlier.proposer_id and later.proposed_at == earlier.proposed_at
  })
}

// This is what the numbering is for.
spec fn new_subjects_come_last(before: State, after: State) -> Bool {
  every added: Int {
    every earlier: Int {
      if before.subjects.row(added) is none
          and after.subjects.row(added) is not none
          and before.subjects.row(earlier) is not none {
        earlier < added
      }
    }
  }
}

fn subjects_by_owners(before: State, after: State, tx: saved_state.Tx) -> Bool {
  is_by_secretary(tx)
    or after.subjects.all_old_rows(before.subjects, subject => subject.proposer_id == tx.user_id)
}

fn remarks_are_own(before: State, after: State, tx: saved_state.Tx) -> Bool {
  after.remarks.all_changes(before.remarks, (_, was, now) => match (was, now) {
    (none, some(added)) => added.author_id == tx.user_id
    (some(deleted), none) => deleted.author_id == tx.user_id or is_by_secretary(tx)
    else => false
  })
}

// ## Votes

fn votes_are_own(before: State, after: State, tx: saved_state.Tx) -> Bool {
  after.votes.all_changes(before.votes, (key, _, _) => key.1 == tx.user_id)
}

fn voting_is_open(before: State, after: State) -> Bool {
  after.votes.all_changes(
    before.votes,
    (key, _, _) => before.subjects.get(key.0)?.status == :proposed,
  )
}

// ## Announcements

fn years_are_final(before: State, after: State) -> Bool {
  after.years.all_old_rows(before.years, year => year.announcement is none)
}

fn subjects_are_final(before: State, after: State) -> Bool {
  after.subjects.all_old_rows(before.subjects, subject => subject.status is not :announced(_))
}

fn joins_only_at_announcement(before: State, after: State) -> Bool {
  after.subjects.all_new_values(
    before.subjects,
    subject => subject.status,
    status => match status {
      :announced(year) => before.is_open(year) and after.is_announced(year)
      else => true
    },
  )
}

fn years_go_in_order(before: State, after: State) -> Bool {
  after.years.all_changes(before.years, (year, _, _) => {
    if after.is_announced(year) {
      after.years.all().before(year).keys().all(earlier => before.is_announced(earlier))
    } else {
      not after.years.all().after(year).keys().any(later => after.is_announced(later))
    }
  })
}

fn announces_the_plan(before: State, after: State) -> Bool {
  after.years.all_changes(before.years, (year, _, _) => {
    if not after.is_announced(year) { return true }
    plan = planning.current_plan(before)
    after.subjects.all().to_list().all(((number, subject)) => {
      was_planned = plan.ranked.find_where(it => it.number == number) is some(rank)
        and plan.places[rank] == year
      was_planned == (subject.status == :announced(year))
    })
  })
}

// ## How the rows agree
// A start tests these on all the rows, so they also cover what an earlier release saved.

fn numbers_have_no_gaps(before: State, after: State) -> Bool {
  after.subjects.all_changes(before.subjects, (number, was, now) => {
    now is not none and (was is not none or 1 <= number <= after.subjects.size())
  })
}

spec fn State.is_valid(self) -> Bool {
  every number: Int {
    if @subjects.row(number) is not none { 1 <= number <= @subjects.size() }
  }
}

pub proof fn new_state_is_valid() { claim State {}.is_valid() }
