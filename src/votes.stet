// Voting.
import calls
import server/backend { Tx, User }
import ./access
import ./state { State }

// The page sends the new value and not a toggle, so a repeat or a second tab does no harm. `title`
// is the one that the member saw.
export mutation set(
  user: User,
  edit db: State,
  edit tx: Tx,
  number: Int,
  title: Text,
  is_for: Bool,
) {
  // Any member's vote is accepted, if the subject is under consideration and has that title.
  claim succeeds
    == ((old db).subjects.row(number) is some(saved)
      and saved.status is :proposed
      and (not is_for or title == saved.details.title))

  // It's counted once, for that subject alone.
  claim if succeeds { db.has_ballot(number, tx.user_id) == is_for }
  claim if succeeds {
    every other: Int {
      db.support(other) - (old db).support(other)
        == if other == number {
          Int(is_for) - Int((old db).has_ballot(number, tx.user_id))
        } else {
          0
        }
    }
  }

  saved_title = access.subject(db, user, number, :vote).details.title
  if is_for and title != saved_title {
    fail calls.invalid(
      "“{title}” has been renamed “{saved_title}”. Vote again if you still want it."
    )
  }

  db.set_vote(tx, number, is_for)
}
