// The rules on merging a duplicate into the subject that's kept.
part of state

fn check_merges(before: State, after: State, edit tx: saved_state.Tx) {
  kept_allowed_merges = tx.keeps_rule(
    "only the secretary can merge a subject, as it stands, into another under consideration",
    merges_are_allowed(before, after, tx),
  )
  proved require kept_allowed_merges

  kept_merged_support =
    tx.keeps_rule("a merge loses nobody's support", merges_carry_every_vote(before, after))
  proved require kept_merged_support

  kept_final_merges =
    tx.keeps_rule("a merged subject never changes", merges_are_final(before, after))
  proved require kept_final_merges
}

// Nothing else about either subject changes. So none is merged into itself, or round in a circle.
fn merges_are_allowed(before: State, after: State, tx: saved_state.Tx) -> Bool {
  after.subjects.all_changes(before.subjects, (_, was, now) => match now {
    some(duplicate) if duplicate.status is :merged(kept) => is_by_secretary(tx)
      and was == Subject { ..duplicate, status: :proposed }
      and before.is_under_consideration(kept)
      and after.subjects.get(kept) == before.subjects.get(kept)
    else => true
  })
}

// Whoever was for either subject is then for the kept one.
fn merges_carry_every_vote(before: State, after: State) -> Bool {
  after.subjects.all_changes(before.subjects, (duplicate, _, now) => match now?.status {
    some(:merged(kept)) => (before.voters_for(duplicate) + before.voters_for(kept)).all(
      member => after.votes.has((kept, member))
    )
    else => true
  })
}

fn merges_are_final(before: State, after: State) -> Bool {
  after.subjects.all_old_rows(before.subjects, subject => subject.status is not :merged(_))
}
