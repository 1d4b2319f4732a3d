// Voting.
import calls
import server/backend { Tx, User }
import ./access
import ./state { State }

// The page sends the new value and not a toggle, so a repeat or a second tab does no harm. `title`
// is the one that the member saw.
export mutation set(
  user: User,
  edit db: State,
  edit tx: Tx,
  number: Int,
  title: Text,
  is_for: Bool,
) {
  saved_title = access.subject(db, user, number, :vote).details.title
  if is_for and title != saved_title {
    fail calls.invalid(
      "“{title}” has been renamed “{saved_title}”. Vote again if you still want it."
    )
  }

  db.set_vote(tx, number, is_for)
}
