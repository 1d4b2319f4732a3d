// The rules on how much a member can add. Every subject slows the plan for everyone, and a
// discussion is sent whole. Nobody types as much as these limits allow, and they give the secretary
// time to disable an account that's misused.
part of state

// A rule's message has to be a literal, so an `expect` keeps each in step with its limit.
const most_subjects_a_day = 100
const too_many_subjects: Literal = "You can propose up to 100 subjects in 24 hours."
expect too_many_subjects.contains("up to {most_subjects_a_day} subjects")

const most_remarks_a_day = 300
const too_many_remarks: Literal = "You can post up to 300 remarks in 24 hours."
expect too_many_remarks.contains("up to {most_remarks_a_day} remarks")

// The routes leave these two refusals to the rules.
fn check_daily_limits(before: State, after: State, edit tx: saved_state.Tx) {
  tx.guard_rule(
    "a member adds only so many subjects a day",
    subjects_are_few(before, after, tx),
    message: too_many_subjects,
  )
  tx.guard_rule(
    "a member adds only so many remarks a day",
    remarks_are_few(before, after, tx),
    message: too_many_remarks,
  )
}

// The secretary may have a backlog of suggestions to enter.
fn subjects_are_few(before: State, after: State, tx: saved_state.Tx) -> Bool {
  if is_by_secretary(tx) or after.subjects.size() == before.subjects.size() { return true }
  var recent = 0
  for row in after.subjects.all() {
    recent += Int(row.value().proposer_id == tx.user_id and row.value().proposed_at > tx.now - 24h)
  }

  recent <= most_subjects_a_day
}

fn remarks_are_few(before: State, after: State, tx: saved_state.Tx) -> Bool {
  is_adding = not after.remarks.all_changes(before.remarks, (_, _, now) => now is none)
  if is_by_secretary(tx) or not is_adding { return true }
  var recent = 0
  for row in after.remarks.all() {
    recent += Int(row.value().author_id == tx.user_id and row.value().at > tx.now - 24h)
  }

  recent <= most_remarks_a_day
}
