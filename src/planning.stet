// Feeds the saved years, subjects and votes to the planner. The plan isn't saved, so it can't be
// out of date.
import ./planner { Contender, Issues, Plan }
import ./state { State }

pub fn current_plan(db: State) -> Plan { planner.draw_up(open_issues(db), contenders(db)) }

pub fn open_issues(db: State) -> Issues {
  var issues = Issues()
  for row in db.years.all() {
    if row.value().announcement is none { issues[row.key()] = row.value().issues }
  }

  issues
}

// The subjects that are under consideration, and have a tick for an open year.
fn contenders(db: State) -> List<Contender> {
  issues = open_issues(db)
  var found = List<Contender>()
  for row in db.subjects.all() {
    (number, subject) = (row.key(), row.value())
    years = subject.details.years.map(year => Int(year)).filter(year => issues.has(year))
    if subject.status is not :proposed or years.is_empty() { continue }
    found.push(Contender { number, votes: db.votes_for(number), years })
  }

  found
}
