// Announcing a year, which fixes its subjects for good.
import calls { Seen }
import server/backend { Staff, Tx }
import ./access
import ./losers
import ./planner { Plan }
import ./planning
import ./rows { AnniversaryYear, Announcement, Limits, Story, Subject, Theme, Year }
import ./state { State }
import ./years { can_be_opened }

// What the secretary is asked to agree to. It leaves out the votes, and is in order of proposal, so
// a vote that changes nothing doesn't get in their way.
pub data Lineup { year: Int, issues: Int, limits: Limits, subjects: List<Pick> }

// A subject in a lineup, with all that's printed on its stamp, and the story that's frozen with it.
pub data Pick {
  key number: Int,
  title: Text,
  theme: Theme,
  anniversary_of: AnniversaryYear?,
  story: Story,
}

spec fn is_shown_as_saved(db: State, pick: Pick) -> Bool {
  db.subjects.row(pick.number) is some(saved)
    and saved.details.title == pick.title
    and saved.details.theme == pick.theme
    and saved.details.anniversary_of == pick.anniversary_of
    and saved.details.story == pick.story
}

export query preview(_: Staff, db: State, year: Int) -> Lineup {
  lineup(db, planning.current_plan(db), year)
}

// The year is announced with these issues and limits, and with just these subjects, stamps and
// stories.
spec fn is_announced_as_seen(db: State, seen: Lineup) -> Bool {
  db.is_announced(seen.year)
    and db.years.row(seen.year)?.issues == seen.issues
    and db.years.row(seen.year)?.limits == seen.limits
    and (every pick in seen.subjects { is_shown_as_saved(db, pick) })
    and every number: Int {
      (db.subjects.row(number)?.status == :announced(seen.year))
        == seen.subjects.any(it => it.number == number)
    }
}

spec fn keeps_its_limits(shown: Lineup) -> Bool {
  every theme: Theme {
    if shown.limits.get(theme) is some(most) {
      shown.subjects.count(it => it.theme == theme) <= most
    }
  }
}

// `given_up` has the years that the secretary's confirmation said could never be planned
// afterwards.
export mutation announce(
  staff: Staff,
  edit db: State,
  edit tx: Tx,
  seen: Seen<Lineup>,
  given_up: List<Int>,
) {
  claim if succeeds and (old db).is_valid() { is_announced_as_seen(db, seen.value) }

  // Any other year that could be opened before still can be.
  claim if succeeds {
    every other: Int {
      if can_be_opened(old db, tx.now, other) and not given_up.has(other) {
        can_be_opened(db, tx.now, other)
      }
    }
  }

  // Those subjects are within the year's limits.
  claim if succeeds { keeps_its_limits(seen.value) }

  // The plan for the later years is just as it was.
  claim if succeeds
      and planning.current_plan(old db) returns before
      and planning.current_plan(db) returns after {
    planning.is_same_apart_from(seen.value.year, before, after)
  }

  // It's only refused if the preview would now be refused, be different, or have no subjects, or if
  // it would rule out a year that wasn't given up.
  claim if lineup(old db, planning.current_plan(old db), seen.value.year) returns shown {
    succeeds
      == (shown == seen.value and not shown.subjects.is_empty() and every other: Int {
        if other < seen.value.year and can_be_opened(old db, tx.now, other) { given_up.has(other) }
      })
  }

  (plan, year) = (planning.current_plan(db), seen.value.year)
  chosen = lineup(db, plan, year)
  seen.check_unchanged(chosen, message: "The plan for {year} has just changed. Look it over again.")
  prove chosen == seen.value
  if chosen.subjects.is_empty() { fail calls.invalid("{year} has no subjects to announce.") }
  ruled_out = years.ruled_out_by(staff, db, tx.now, year)
  if ruled_out.first_where(it => not given_up.has(it)) is some(unnamed) {
    fail calls.invalid("Announcing {year} would now rule out {unnamed}. Look it over again.")
  }

  saved = access.open_year(db, year)
  losses = losers.passed_over(db, plan, year)
  announcement = Announcement {
    at: tx.now,
    by_id: tx.user_id,
    rival_titles: Frozen.of(losers.rival_titles(db, losses)),
    passed_over: Frozen.of(losses),
  }

  db.years.put(year, Year { ..saved, announcement })
  for done, pick in chosen.subjects {
    invariant db.subjects.size() == (old db).subjects.size()
    invariant every number: Int {
      if chosen.subjects[..done].any(it => it.number == number) {
        db.subjects.row(number) is some(now)
          and now.status == :announced(year)
          and identical((old db).subjects.row(number), some(Subject { ..now, status: :proposed }))
      } else {
        identical(db.subjects.row(number), (old db).subjects.row(number))
      }
    }

    subject = db.subjects.get(pick.number) else panic("the plan was made from these rows")
    if subject.status is not :proposed { panic("only a proposed subject is in the plan") }
    db.subjects.put(pick.number, Subject { ..subject, status: :announced(year) })
  }

  // The rows stay valid, since the plan only puts a subject in a year that's ticked for it.
  prove every number: Int {
    if plan.puts_in(number, year) { planning.may_go_in(old db, number, year) }
  }

  prove if (old db).is_valid() { db.has_announced_where_ticked() }
  prove planning.only_announces(old db, db, plan, year)
  proof planning.later_years_stay(old db, db, year)
}

// Fails unless this is the year that's to be announced next.
fn lineup(db: State, plan: Plan, year: Int) -> Lineup {
  proved require plan.places.size == plan.ranked.size
  claim succeeds
    == (db.is_open(year) and every other: Int {
      if db.is_open(other) { year <= other }
    })

  claim if succeeds {
    result.year == year and every number: Int {
      result.subjects.any(it => it.number == number) == plan.puts_in(number, year)
    }
  }

  claim if succeeds {
    db.years.row(year)?.issues == result.issues
      and identical(db.years.row(year)?.limits, some(result.limits))
      and every pick in result.subjects { is_shown_as_saved(db, pick) }
  }

  claim if succeeds and planning.follows_the_brief(db, plan) { keeps_its_limits(result) }

  saved = access.open_year(db, year)
  if planning.open_rooms(db).keys().min() is some(first) and first < year {
    fail calls.invalid("{first} has to be announced or removed before {year}.")
  }

  var subjects = List<Pick>()
  for rank, place in plan.places {
    invariant if planning.are_the_contenders(db, plan.ranked) {
      every theme: Theme {
        subjects.count(it => it.theme == theme)
          == planner.load(planner.places_of(theme, plan.ranked, plan.places)[..rank], year)
      }
    }

    if place == year { subjects.push(pick_of(db, plan.ranked[rank].number)) }
  }

  Lineup {
    year,
    issues: saved.issues,
    limits: saved.limits,
    subjects: subjects.sorted_by(it => it.number),
  }
}

fn pick_of(db: State, number: Int) -> Pick {
  claim result.number == number and is_shown_as_saved(db, result)

  details = db.subjects.get(number)?.details else panic("it's in the plan")
  Pick {
    number,
    title: details.title,
    theme: details.theme,
    anniversary_of: details.anniversary_of,
    story: details.story,
  }
}
