// Announcing a year, which fixes its subjects for good, and the record of those announced.
import calls { Seen }
import server/backend { Staff, Tx, User }
import ./access
import ./account
import ./planner { Plan }
import ./planning
import ./rows { Announcement, Heading, PassedOver, Subject, Year }
import ./state { State }

// What the secretary is asked to agree to. It leaves out the votes, and is in order of proposal, so
// a vote that changes nothing doesn't get in their way.
pub data Lineup { year: Int, issues: Int, subjects: List<Heading> }

export query preview(_: Staff, db: State, year: Int) -> Lineup {
  lineup(db, planning.current_plan(db), year)
}

export mutation announce(_: Staff, edit db: State, edit tx: Tx, seen: Seen<Lineup>) {
  (plan, year) = (planning.current_plan(db), seen.value.year)
  chosen = lineup(db, plan, year)
  seen.check_unchanged(chosen, message: "The plan for {year} has just changed. Look it over again.")
  if chosen.subjects.is_empty() { fail calls.invalid("{year} has no subjects to announce.") }

  saved = access.open_year(db, year)
  announcement = Announcement {
    at: tx.now,
    by_id: tx.user_id,
    passed_over: passed_over(db, plan, year),
  }

  db.years.put(year, Year { ..saved, announcement })
  for done, heading in chosen.subjects {
    invariant every number: Int {
      if chosen.subjects[..done].any(it => it.number == number) {
        db.subjects.row(number) is some(now)
          and now.status == :announced(year)
          and identical((old db).subjects.row(number), some(Subject { ..now, status: :proposed }))
      } else {
        identical(db.subjects.row(number), (old db).subjects.row(number))
      }
    }

    subject = db.subjects.get(heading.number) else panic("the plan was made from these rows")
    if subject.status is not :proposed { panic("only a proposed subject is in the plan") }
    db.subjects.put(heading.number, Subject { ..subject, status: :announced(year) })
  }
}

// Fails unless this is the year that's to be announced next.
fn lineup(db: State, plan: Plan, year: Int) -> Lineup {
  issues = access.open_year(db, year).issues
  if planning.open_issues(db).keys().min() is some(first) and first < year {
    fail calls.invalid("{first} has to be announced or removed before {year}.")
  }

  var subjects = List<Heading>()
  for rank, place in plan.places {
    if place == year { subjects.push(heading_at(db, plan, rank)) }
  }

  Lineup { year, issues, subjects: subjects.sorted_by(it => it.number) }
}

fn passed_over(db: State, plan: Plan, year: Int) -> List<PassedOver> {
  var losers = List<PassedOver>()
  for rank, contender in plan.ranked {
    if plan.places[rank] is not none or not contender.years.has(year) { continue }
    losers.push(PassedOver {
      subject: heading_at(db, plan, rank),
      votes: contender.votes,
      rivals: plan.turns[rank].rivals.map(rival => heading_at(db, plan, rival)),
    })
  }

  losers
}

fn heading_at(db: State, plan: Plan, rank: Size) -> Heading {
  number = plan.ranked[rank].number
  Heading { number, title: db.subjects.get(number)?.details.title else panic("it's in the plan") }
}

pub data AnnouncedYear { key year: Int, at: Moment, by: Text, passed_over: List<PassedOver> }

// Gives the latest year first.
export query all(_: User, db: State) -> List<AnnouncedYear> {
  var announced = List<AnnouncedYear>()
  for row in db.years.all().reversed() {
    record = row.value().announcement else continue
    announced.push(AnnouncedYear {
      year: row.key(),
      at: record.at,
      by: account.name_of(db, record.by_id),
      passed_over: record.passed_over,
    })
  }

  announced
}
