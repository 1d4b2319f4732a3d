// The years that are being planned, and how many issues each has. The secretary looks after them.
import calls { Edit, Seen }
import time
import server/backend { Staff, Tx, User }
import ./access
import ./planning
import ./rows { Year }
import ./state { State }

pub type YearNumber = rows.YearNumber
pub type IssueCount = rows.IssueCount

// A year that's further off than this is probably a slip of the finger.
const most_years_ahead = 30

pub data ListedYear { key year: Int, issues: IssueCount }

// Gives the open years, earliest first.
export query list(_: User, db: State) -> List<ListedYear> {
  planning.open_issues(db).map((year, issues) => ListedYear { year, issues: IssueCount(issues) })
}

// The last year that has been opened, whether or not it has been announced since.
export query latest(_: Staff, db: State) -> Int? { db.years.all().keys().last() }

export mutation open(_: Staff, edit db: State, edit tx: Tx, year: YearNumber, issues: IssueCount) {
  this_year = time.date(tx.now).year
  if year < this_year { fail calls.invalid("{year} is already over.", field: "year") }
  if year > this_year + most_years_ahead {
    fail calls.invalid("Plan no more than {most_years_ahead} years ahead.", field: "year")
  }

  if db.years.all().from(year).keys().last_where(it => db.is_announced(it)) is some(latest) {
    why = if db.is_announced(year) {
      "{year} has already been announced."
    } else {
      "{latest} has been announced, so it's too late to plan {year}."
    }

    fail calls.invalid(why, field: "year")
  }

  if db.years.has(year) {
    fail calls.invalid("{year} is already on the list.", field: "year")
  }

  db.years.insert(year, Year { issues })
}

export mutation resize(
  _: Staff,
  edit db: State,
  year: Int,
  change: Edit<IssueCount>,
) -> IssueCount {
  saved = access.open_year(db, year)
  issues = change.over(saved.issues)
  db.years.put(year, Year { ..saved, issues })
  issues
}

export mutation remove(_: Staff, edit db: State, seen: Seen<ListedYear>) {
  year = seen.value.year
  seen.check_unchanged(ListedYear { year, issues: access.open_year(db, year).issues })
  db.years.remove(year)
}
