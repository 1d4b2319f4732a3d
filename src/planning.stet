// Feeds the saved years, subjects and votes to the planner. The plan isn't saved, so it can't be
// out of date.
import ./planner { Contender, Issues, Plan }
import ./state { State }

pub fn current_plan(db: State) -> Plan {
  issues = open_issues(db)
  planner.draw_up(issues, contenders(db, issues))
}

pub fn open_issues(db: State) -> Issues {
  // It has each year that's open, with its number of issues, and no other.
  claim every year, count in result {
    db.years.row(year) is some(saved) and saved.announcement is none and saved.issues == count
  }

  claim every (year, saved) in db.years.entries() {
    saved.announcement is not none or result.has(year)
  }

  var issues = Issues()
  for (year, saved) in db.years.all().to_list() {
    if saved.announcement is none { issues[year] = saved.issues }
  }

  issues
}

// The subjects that are under consideration, and have a tick for an open year.
fn contenders(db: State, issues: Issues) -> List<Contender> {
  // No subject competes once it's announced or withdrawn, or for a year that isn't ticked.
  claim every contender in result {
    db.subjects.row(contender.number) is some(saved)
      and saved.status is :proposed
      and every year in contender.years { saved.details.years.any(tick => tick == year) }
  }

  // Every other subject competes, for each of its open years.
  claim every (number, saved) in db.subjects.entries() {
    every year in saved.details.years {
      if saved.status is :proposed and issues.has(year) {
        any contender in result { contender.number == number and contender.years.has(year) }
      }
    }
  }

  var found = List<Contender>()
  for (number, subject) in db.subjects.all().to_list() {
    years = subject.details.years.map(year => Int(year)).filter(year => issues.has(year))
    if subject.status is not :proposed or years.is_empty() { continue }
    found.push(Contender { number, votes: db.votes_for(number), years })
  }

  found
}
