// Merging a duplicate into the subject that's kept, so that their votes aren't split.
import calls { Seen }
import server/backend { User }
import ./access
import ./roles { Role }
import ./rows { Heading, Subject }
import ./state { State }

// What the secretary is asked to agree to.
pub data Merge { duplicate: Heading, kept: Heading }

spec fn is_as_seen(db: State, seen: Heading) -> Bool {
  db.subjects.row(seen.number) is some(saved)
    and saved.status is :proposed
    and saved.details.title == seen.title
}

export mutation merge(user: User, edit db: State, seen: Seen<Merge>) {
  // The secretary may merge any two subjects that are under consideration and have those titles.
  claim succeeds
    == (user.role >= Role.secretary.rank()
      and seen.value.duplicate.number != seen.value.kept.number
      and is_as_seen(old db, seen.value.duplicate)
      and is_as_seen(old db, seen.value.kept))

  // The duplicate is marked, and no other subject changes.
  claim if succeeds {
    db.subjects.row(seen.value.duplicate.number)?.status == :merged(seen.value.kept.number)
      and db.subjects.differs_only_at((old db).subjects, seen.value.duplicate.number)
  }

  claim if succeeds {
    db.has_moved_votes(old db, seen.value.duplicate.number, seen.value.kept.number)
  }

  (from, into) = (seen.value.duplicate.number, seen.value.kept.number)
  duplicate = access.subject(db, user, from, :merge)
  kept = access.subject(db, user, into, :merge)
  if from == into { fail calls.invalid("A subject can't be merged into itself.") }
  seen.check_unchanged(
    Merge {
      duplicate: Heading { number: from, title: duplicate.details.title },
      kept: Heading { number: into, title: kept.details.title },
    },
    message: "One of the two has just been renamed, so nothing was merged. Look them over again.",
  )

  db.move_votes(from, into)
  db.subjects.put(from, Subject { ..duplicate, status: :merged(into) })
}
