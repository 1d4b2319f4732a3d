// The years that are being planned, with their issues and limits. The secretary looks after them.
import calls { Edit, Seen }
import time
import server/backend { Now, Staff, Tx, User }
import ./access
import ./planning
import ./rows { Theme, Year }
import ./state { State }

pub type YearNumber = rows.YearNumber
pub type IssueCount = rows.IssueCount
pub type Limit = rows.Limit
pub type Limits = rows.Limits
pub type ThemeLimit = rows.ThemeLimit

// A year that's further off than this is probably a slip of the finger.
const most_years_ahead = 30

pub data ListedYear { key year: Int, issues: IssueCount, limits: Limits = Map() }

// Gives the open years, earliest first.
export query list(_: User, db: State) -> List<ListedYear> {
  planning.open_rooms(db)
    .map((year, room) => ListedYear { year, issues: IssueCount(room.issues), limits: room.limits })
}

// The last year that has been opened, whether or not it has been announced since.
export query latest(_: Staff, db: State) -> Int? { db.years.all().keys().last() }

// The server's date decides whether a year is over, and a device's may differ.
export query current(_: Staff, now: Now) -> Int { time.date(now).year }

pub spec fn can_be_opened(db: State, now: Moment, year: Int) -> Bool {
  time.date(now).year <= year <= time.date(now).year + most_years_ahead
    and db.years.row(year) is none
    and every later: Int {
      if db.is_announced(later) { later < year }
    }
}

// The years that could still be opened, and never can be once this one is announced.
export query ruled_out_by(_: Staff, db: State, now: Now, year: Int) -> List<Int> {
  claim succeeds and every other: Int {
    result.has(other) == (other < year and can_be_opened(db, now, other))
  }

  this_year = time.date(now).year
  var ruled_out = List<Int>()
  for other in this_year..min(year, this_year + most_years_ahead + 1) {
    if not db.years.has(other) and last_announced_from(db, other) is none { ruled_out.push(other) }
  }

  ruled_out
}

fn last_announced_from(db: State, year: Int) -> Int? {
  db.years.all().from(year).keys().last_where(it => db.is_announced(it))
}

export mutation open(_: Staff, edit db: State, edit tx: Tx, year: YearNumber, issues: IssueCount) {
  claim succeeds == can_be_opened(old db, tx.now, year)

  this_year = time.date(tx.now).year
  if year < this_year { fail calls.invalid("{year} is already over.", field: "year") }
  if year > this_year + most_years_ahead {
    fail calls.invalid("Plan no more than {most_years_ahead} years ahead.", field: "year")
  }

  if last_announced_from(db, year) is some(latest) {
    why = if db.is_announced(year) {
      "{year} has already been announced."
    } else {
      "{latest} has been announced, so it's too late to plan {year}."
    }

    fail calls.invalid(why, field: "year")
  }

  if db.years.has(year) {
    fail calls.invalid("{year} is already on the list.", field: "year")
  }

  db.years.insert(year, Year { issues })
}

export mutation resize(
  _: Staff,
  edit db: State,
  year: Int,
  change: Edit<IssueCount>,
) -> IssueCount {
  saved = access.open_year(db, year)
  issues = change.over(saved.issues)
  db.years.put(year, Year { ..saved, issues })
  issues
}

// The form has one of these for each theme. It's blank if the theme has no limit.
pub data LimitField { key theme: Theme, most: Limit? }

fn fields_for(limits: Limits) -> List<LimitField> {
  Theme.all.map(theme => LimitField { theme, most: limits.get(theme) })
}

export query limit_fields(_: Staff, db: State, year: Int) -> List<LimitField> {
  fields_for(access.open_year(db, year).limits)
}

export mutation set_limits(
  _: Staff,
  edit db: State,
  year: Int,
  change: Edit<List<LimitField>>,
) -> List<LimitField> {
  saved = access.open_year(db, year)
  var limits = Limits()
  for field in change.over(fields_for(saved.limits)) {
    if field.most is some(most) { limits[field.theme] = most }
  }

  db.years.put(year, Year { ..saved, limits })
  fields_for(limits)
}

// `is_for_good` says that the secretary was told that the year can never be opened again.
export mutation remove(
  _: Staff,
  edit db: State,
  edit tx: Tx,
  seen: Seen<ListedYear>,
  is_for_good: Bool = false,
) {
  year = seen.value.year
  saved = access.open_year(db, year)
  seen.check_unchanged(ListedYear { year, issues: saved.issues, limits: saved.limits })
  if year < time.date(tx.now).year and not is_for_good {
    fail calls.invalid(
      "{year} has just ended, so it could never be opened again. Look it over again."
    )
  }

  db.years.remove(year)
}
