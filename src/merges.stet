// Merging a duplicate into the subject that's kept, so that their votes aren't split.
import calls { Seen }
import server/backend { User }
import ./access
import ./rows { Heading, Subject }
import ./state { State }

// What the secretary is asked to agree to.
pub data Merge { duplicate: Heading, kept: Heading }

export mutation merge(user: User, edit db: State, seen: Seen<Merge>) {
  (from, into) = (seen.value.duplicate.number, seen.value.kept.number)
  duplicate = access.subject(db, user, from, :merge)
  kept = access.subject(db, user, into, :merge)
  if from == into { fail calls.invalid("A subject can't be merged into itself.") }
  seen.check_unchanged(
    Merge {
      duplicate: Heading { number: from, title: duplicate.details.title },
      kept: Heading { number: into, title: kept.details.title },
    },
    message: "One of the two has just been renamed, so nothing was merged. Look them over again.",
  )

  db.move_votes(from, into)
  db.subjects.put(from, Subject { ..duplicate, status: :merged(into) })
}
