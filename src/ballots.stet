// The table of votes is private, and other modules reach it only through these. They give out
// totals, and a user's own votes.
part of state

// How many members have a saved vote for the subject.
pub spec fn State.support(self, number: Int) -> Int { @votes.count_in(:under(number)) }

pub spec fn State.has_ballot(self, number: Int, user_id: Text) -> Bool {
  @votes.row((number, user_id)) is not none
}

pub fn State.votes_for(self, number: Int) -> Size {
  claim result == @support(number)

  @votes.count_under(number)
}

// Only the server can make a User, so a query can't ask this about someone else.
pub fn State.has_vote_from(self, user: User, number: Int) -> Bool { @votes.has((number, user.id)) }

// Casts or takes back the vote of whoever is making this change.
pub fn State.set_vote(edit self, tx: saved_state.Tx, number: Int, is_for: Bool) {
  if is_for { @votes.put((number, tx.user_id), ()) } else { @votes.remove((number, tx.user_id)) }
}

// The kept subject has just the voters that either had, the duplicate has none, and every other
// subject has its own.
pub spec fn State.has_moved_votes(self, before: State, duplicate: Int, kept: Int) -> Bool {
  every number: Int {
    every member: Text {
      @has_ballot(number, member)
        == if number == kept {
          before.has_ballot(kept, member) or before.has_ballot(duplicate, member)
        } else {
          number != duplicate and before.has_ballot(number, member)
        }
    }
  }
}

// Moves a duplicate's votes to the kept subject. A member who was for both is left with one.
pub fn State.move_votes(edit self, duplicate: Int, kept: Int) {
  require duplicate != kept
  claim @has_moved_votes(old self, duplicate, kept)
  claim identical(self, State { ..old self, votes: @votes })

  voters = @voters_for(duplicate)
  for done, member in voters {
    invariant every number: Int {
      every other: Text {
        @has_ballot(number, other)
          == if voters[..done].has(other) and (number == duplicate or number == kept) {
            number == kept
          } else {
            (old self).has_ballot(number, other)
          }
      }
    }

    @votes.remove((duplicate, member))
    @votes.put((kept, member), ())
  }
}

// This is private, so that no query can show it.
fn State.voters_for(self, number: Int) -> List<Text> {
  claim every member: Text { result.has(member) == @has_ballot(number, member) }

  @votes.keys_in(:under(number)).map(key => copy key.1)
}

// The two differ in nothing but who cast each subject's votes.
pub spec fn State.has_same_totals(self, other: State) -> Bool {
  identical(self, State { ..other, votes: @votes })
    and every number: Int { @support(number) == other.support(number) }
}

// And this user's own votes are the same in both.
pub spec fn State.looks_the_same_to(self, user: User, other: State) -> Bool {
  @has_same_totals(other) and every number: Int {
    @has_ballot(number, user.id) == other.has_ballot(number, user.id)
  }
}
