// The rules on who changes what.
part of state

fn check_permissions(before: State, after: State, edit tx: saved_state.Tx) {
  kept_own_names = tx.keeps_rule(
    "only the secretary can set someone else's name",
    names_are_own(before, after, tx),
  )
  proved require kept_own_names

  kept_years_by_secretary =
    tx.keeps_rule("only the secretary can change a year", years_by_secretary(before, after, tx))
  proved require kept_years_by_secretary

  kept_origins = tx.keeps_rule(
    "a subject keeps its proposer and its place in line",
    origins_stay(before, after, tx),
  )
  proved require kept_origins

  kept_subjects_by_owners = tx.keeps_rule(
    "only its proposer or the secretary can change a subject",
    subjects_by_owners(before, after, tx),
  )
  proved require kept_subjects_by_owners

  kept_withdrawals = tx.keeps_rule(
    "only the secretary can reinstate a subject",
    withdrawals_stand(before, after, tx),
  )
  proved require kept_withdrawals

  kept_voted_labels = tx.keeps_rule(
    "only the secretary can change the title or theme of a subject that others have voted for",
    voted_labels_stay(before, after, tx),
  )
  proved require kept_voted_labels

  kept_open_ticks =
    tx.keeps_rule("only an open year can be ticked", ticks_are_for_open_years(before, after))
  proved require kept_open_ticks

  kept_own_remarks = tx.keeps_rule(
    "a remark is its author's, but the secretary can delete it",
    remarks_are_own(before, after, tx),
  )
  proved require kept_own_remarks
}

fn is_by_secretary(tx: saved_state.Tx) -> Bool { tx.role >= Role.secretary.rank() }

fn names_are_own(before: State, after: State, tx: saved_state.Tx) -> Bool {
  is_by_secretary(tx) or after.names.all_changes(before.names, (id, _, _) => id == tx.user_id)
}

fn years_by_secretary(before: State, after: State, tx: saved_state.Tx) -> Bool {
  after.years.all_changes(before.years, (_, _, _) => is_by_secretary(tx))
}

// Ties go to the lower number, so nobody may slip a subject in ahead of the others. A new one takes
// the next number, and leaves no gap for a later one to fill.
fn origins_stay(before: State, after: State, tx: saved_state.Tx) -> Bool {
  after.subjects.all_changes(before.subjects, (number, was, now) => match (was, now) {
    (_, none) => false
    (none, some(added)) => added.proposer_id == tx.user_id
      and added.proposed_at == tx.now
      and before.subjects.size() < number <= after.subjects.size()
    (some(earlier), some(later)) =>
      later.proposer_id == earlier.proposer_id and later.proposed_at == earlier.proposed_at
  })
}

// This is what the numbering is for.
spec fn new_subjects_come_last(before: State, after: State) -> Bool {
  every added: Int {
    every earlier: Int {
      if before.subjects.row(added) is none
          and after.subjects.row(added) is not none
          and before.subjects.row(earlier) is not none {
        earlier < added
      }
    }
  }
}

fn subjects_by_owners(before: State, after: State, tx: saved_state.Tx) -> Bool {
  is_by_secretary(tx)
    or after.subjects.all_old_rows(before.subjects, subject => subject.proposer_id == tx.user_id)
}

fn withdrawals_stand(before: State, after: State, tx: saved_state.Tx) -> Bool {
  is_by_secretary(tx)
    or after.subjects.all_old_rows(before.subjects, subject => subject.status is not :withdrawn)
}

// Otherwise a proposer could gather votes for one subject, and then turn it into another by its
// title, or dodge a limit by its theme.
fn voted_labels_stay(before: State, after: State, tx: saved_state.Tx) -> Bool {
  is_by_secretary(tx) or after.subjects.all_changes(before.subjects, (number, was, now) => {
    was is none
      or (was?.details.title == now?.details.title and was?.details.theme == now?.details.theme)
      or before.votes_for(number) == Int(before.votes.has((number, tx.user_id)))
  })
}

fn ticks_are_for_open_years(before: State, after: State) -> Bool {
  after.subjects.all_changes(before.subjects, (_, was, now) => {
    (now else return true).details.years.all(year => {
      before.is_open(year) or (was is some(earlier) and earlier.details.years.has(year))
    })
  })
}

fn remarks_are_own(before: State, after: State, tx: saved_state.Tx) -> Bool {
  after.remarks.all_changes(before.remarks, (_, was, now) => match (was, now) {
    (none, some(added)) => added.author_id == tx.user_id and added.at == tx.now
    (some(deleted), none) => deleted.author_id == tx.user_id or is_by_secretary(tx)
    else => false
  })
}
