// Proposing subjects, and changing them.
import calls { Edit, Seen }
import server/backend { Tx, User }
import ./access
import ./rows { Subject, TickedYears, Title, YearNumber }
import ./state { State }
import ./titles

pub type Details = rows.Details
pub type Heading = rows.Heading
pub type Theme = rows.Theme

// Returns the new subject's number.
export mutation propose(edit db: State, edit tx: Tx, details: Details) -> Int {
  number = db.subjects.size() + 1
  tidy = Details { ..details, title: new_title(details.title), years: in_order(details.years) }
  check_title_is_free(db, number, tidy.title)
  check_are_open(db, tidy.years)
  check_anniversary(tidy)
  db.subjects.insert(number, Subject {
    proposer_id: tx.user_id,
    proposed_at: tx.now,
    details: tidy,
  })

  number
}

// An earlier release may have saved details that a proposal couldn't have today, and a ticked year
// may have closed. So an edit only answers for the parts that it changes.
export mutation revise(user: User, edit db: State, number: Int, change: Edit<Details>) -> Details {
  saved = access.subject(db, user, number, :revise)
  was = saved.details
  var now = change.over(was)
  if now.title != was.title { now.title = new_title(now.title) }
  now.years = in_order(now.years)

  check_relabeling(db, user, number, was, now)
  if now.title != was.title { check_title_is_free(db, number, now.title) }
  check_are_open(db, now.years.filter(year => not was.years.has(year)))
  if now.anniversary_of != was.anniversary_of or now.years != was.years { check_anniversary(now) }

  db.subjects.put(number, Subject { ..saved, details: now })
  now
}

export mutation withdraw(user: User, edit db: State, seen: Seen<Heading>) {
  number = seen.value.number
  saved = access.subject(db, user, number, :withdraw)
  seen.check_unchanged(Heading { number, title: saved.details.title })
  db.subjects.put(number, Subject { ..saved, status: :withdrawn })
}

export mutation reinstate(user: User, edit db: State, seen: Seen<Heading>) {
  number = seen.value.number
  saved = access.subject(db, user, number, :reinstate)
  seen.check_unchanged(Heading { number, title: saved.details.title })
  check_title_is_free(db, number, saved.details.title)
  db.subjects.put(number, Subject { ..saved, status: :proposed })
}

fn new_title(typed: Str) -> Title {
  titles.tidied(typed) else fail calls.invalid("Enter a title.", field: "title")
}

// Sorts the ticks, and drops any repeats.
fn in_order(ticks: TickedYears) -> TickedYears {
  var years = List<YearNumber>()
  for year in ticks.sorted() {
    if years.last() != year { years.push(year) }
  }

  years
}

fn check_relabeling(db: State, user: User, number: Int, was: Details, now: Details) {
  (field, request) = if now.title != was.title {
    ("title", "rename it")
  } else if now.theme != was.theme {
    ("theme", "change its theme")
  } else {
    return
  }

  if not access.may_relabel(db, user, number) {
    fail calls.invalid("Others have voted for it, so ask the secretary to {request}.", field: field)
  }
}

// Two subjects with one title would split its votes.
fn check_title_is_free(db: State, number: Int, title: Str) {
  if db.twin_title(number, title) is some(taken) {
    fail calls.invalid("“{taken}” has already been proposed.", field: "title")
  }
}

fn check_are_open(db: State, years: [YearNumber]) {
  for year in years {
    if not db.is_open(year) {
      fail calls.invalid("{year} isn't open, so it can't be ticked.", field: "years")
    }
  }
}

fn check_anniversary(details: Details) {
  event = details.anniversary_of else return
  if details.years.first_where(year => year <= event) is some(year) {
    fail calls.invalid(
      "It's ticked for {year}, so it has to be the anniversary of an earlier year.",
      field: "anniversary_of",
    )
  }
}
