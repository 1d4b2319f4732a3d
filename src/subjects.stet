// Proposing subjects, and changing them.
import calls { Edit, Seen }
import server/backend { Tx, User }
import ./access
import ./rows { Subject }
import ./state { State }
import ./titles

pub type Details = rows.Details
pub type Heading = rows.Heading
pub type Theme = rows.Theme

// Returns the new subject's number.
export mutation propose(edit db: State, edit tx: Tx, details: Details) -> Int {
  number = db.subjects.size() + 1
  tidy = tidied(details)
  check_title_is_free(db, number, tidy.title)
  check_are_open(db, tidy.years)
  check_anniversary(tidy)
  db.subjects.insert(number, Subject {
    proposer_id: tx.user_id,
    proposed_at: tx.now,
    details: tidy,
  })

  number
}

export mutation revise(user: User, edit db: State, number: Int, change: Edit<Details>) -> Details {
  saved = access.subject(db, user, number, :revise)
  details = tidied(change.over(saved.details), saved_title: saved.details.title)
  if details.title != saved.details.title {
    if not access.may_relabel(db, user, number) {
      fail calls.invalid(
        "Others have voted for it, so ask the secretary to rename it.",
        field: "title",
      )
    }

    check_title_is_free(db, number, details.title)
  }

  if details.theme != saved.details.theme and not access.may_relabel(db, user, number) {
    fail calls.invalid(
      "Others have voted for it, so ask the secretary to change its theme.",
      field: "theme",
    )
  }

  check_are_open(db, details.years.filter(year => not saved.details.years.has(year)))

  // An earlier release may have saved an anniversary that comes before its event.
  if details.anniversary_of != saved.details.anniversary_of
      or details.years != saved.details.years {
    check_anniversary(details)
  }

  db.subjects.put(number, Subject { ..saved, details })
  details
}

export mutation withdraw(user: User, edit db: State, seen: Seen<Heading>) {
  number = seen.value.number
  saved = access.subject(db, user, number, :withdraw)
  seen.check_unchanged(Heading { number, title: saved.details.title })
  db.subjects.put(number, Subject { ..saved, status: :withdrawn })
}

export mutation reinstate(user: User, edit db: State, seen: Seen<Heading>) {
  number = seen.value.number
  saved = access.subject(db, user, number, :reinstate)
  seen.check_unchanged(Heading { number, title: saved.details.title })
  check_title_is_free(db, number, saved.details.title)
  db.subjects.put(number, Subject { ..saved, status: :proposed })
}

// Tidies the title, and puts the years in order without repeats. An earlier release may have saved
// a title that isn't tidy, or that now counts as blank, so one that's left alone stays as it is.
fn tidied(details: Details, saved_title: Str? = none) -> Details {
  var title = copy details.title
  if saved_title != title {
    title = titles.tidied(title) else fail calls.invalid("Enter a title.", field: "title")
  }

  var years = List<rows.YearNumber>()
  for year in details.years.sorted() {
    if years.last() != year { years.push(year) }
  }

  Details { ..details, title, years }
}

// Two subjects with one title would split its votes.
fn check_title_is_free(db: State, number: Int, title: Str) {
  if db.twin_title(number, title) is some(taken) {
    fail calls.invalid("“{taken}” has already been proposed.", field: "title")
  }
}

fn check_are_open(db: State, years: [rows.YearNumber]) {
  for year in years {
    if not db.is_open(year) {
      fail calls.invalid("{year} isn't open, so it can't be ticked.", field: "years")
    }
  }
}

fn check_anniversary(details: Details) {
  event = details.anniversary_of else return
  if details.years.first_where(year => year <= event) is some(year) {
    fail calls.invalid(
      "It's ticked for {year}, so it has to be the anniversary of an earlier year.",
      field: "anniversary_of",
    )
  }
}
