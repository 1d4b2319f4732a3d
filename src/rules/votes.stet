// The rules on whose votes may change, and when.
part of state

fn check_votes(before: State, after: State, edit tx: saved_state.Tx) {
  kept_own_votes = tx.keeps_rule(
    "only a member can cast or take back their vote",
    votes_are_own(before, after, tx),
  )
  proved require kept_own_votes

  kept_voting_open = tx.keeps_rule(
    "voting ends when a subject is announced, withdrawn or merged",
    voting_is_open(before, after),
  )
  proved require kept_voting_open
}

// A merge moves other members' votes, but it neither casts one nor takes one back.
fn votes_are_own(before: State, after: State, tx: saved_state.Tx) -> Bool {
  after.votes.all_changes(before.votes, (key, _, now) => {
    key.1 == tx.user_id
      or if now is none { leaves_by_merge(after, key) } else { comes_by_merge(before, after, key) }
  })
}

// The vote's subject has been merged, and its member is for the kept one.
fn leaves_by_merge(after: State, vote: (Int, Text)) -> Bool {
  after.subjects.get(vote.0)?.status is some(:merged(kept)) and after.votes.has((kept, vote.1))
}

// The vote's member was for a duplicate that this change merges into its subject.
fn comes_by_merge(before: State, after: State, vote: (Int, Text)) -> Bool {
  not after.subjects.all_changes(before.subjects, (duplicate, _, now) => {
    now?.status != :merged(vote.0) or not before.votes.has((duplicate, vote.1))
  })
}

fn voting_is_open(before: State, after: State) -> Bool {
  after.votes.all_changes(before.votes, (key, _, now) => {
    before.is_under_consideration(key.0)
      and (after.is_under_consideration(key.0) or (now is none and leaves_by_merge(after, key)))
  })
}
