// Announcing a year, which fixes its subjects for good.
import calls { Seen }
import server/backend { Now, Staff, Tx }
import ./access
import ./lineups { Lineup }
import ./losers
import ./planner { Plan }
import ./planning
import ./rows { Announcement, Subject, Year }
import ./state { State }
import ./years { can_be_opened }

export query preview(_: Staff, db: State, year: Int) -> Lineup {
  lineups.of(db, planning.current_plan(db), year)
}

// The year is announced with these issues and limits, and with just these subjects, stamps and
// stories.
spec fn is_announced_as(db: State, lineup: Lineup) -> Bool {
  db.is_announced(lineup.year)
    and db.years.row(lineup.year)?.issues == lineup.issues
    and db.years.row(lineup.year)?.limits == lineup.limits
    and (every pick in lineup.subjects { lineups.is_shown_as_saved(db, pick) })
    and every number: Int {
      (db.subjects.row(number)?.status == :announced(lineup.year))
        == lineup.subjects.any(it => it.number == number)
    }
}

// These include every year that could still be opened before this one.
spec fn names_all(ruled_out: [Int], db: State, now: Moment, year: Int) -> Bool {
  every other: Int {
    if other < year and can_be_opened(db, now, other) { ruled_out.has(other) }
  }
}

// `ruled_out` has the years that the secretary's confirmation said could never be planned
// afterwards.
export mutation announce(
  staff: Staff,
  edit db: State,
  edit tx: Tx,
  seen: Seen<Lineup>,
  ruled_out: List<Int>,
) {
  // What's announced is what the secretary saw, and is within the year's limits.
  claim if succeeds and (old db).is_valid() { is_announced_as(db, seen.value) }
  claim if succeeds { lineups.keeps_its_limits(seen.value) }

  // Any other year that could be opened before still can be.
  claim if succeeds {
    every other: Int {
      if can_be_opened(old db, tx.now, other) and not ruled_out.has(other) {
        can_be_opened(db, tx.now, other)
      }
    }
  }

  // The plan for the later years is just as it was.
  claim if succeeds
      and planning.current_plan(old db) returns before
      and planning.current_plan(db) returns after {
    planning.is_same_apart_from(seen.value.year, before, after)
  }

  // It's only refused if the preview would now be refused, be different, or have no subjects, or if
  // it would rule out a year that wasn't named.
  claim if lineups.of(old db, planning.current_plan(old db), seen.value.year) returns lineup {
    succeeds
      == (lineup == seen.value
        and not lineup.subjects.is_empty()
        and names_all(ruled_out, old db, tx.now, seen.value.year))
  }

  (plan, year) = (planning.current_plan(db), seen.value.year)
  lineup = lineups.of(db, plan, year)
  seen.check_unchanged(lineup, message: "The plan for {year} has just changed. Look it over again.")
  prove lineup == seen.value
  if lineup.subjects.is_empty() { fail calls.invalid("{year} has no subjects to announce.") }
  check_rules_out_only(ruled_out, staff, db, tx.now, year)

  close_year(edit db, tx, plan, year)
  mark_subjects(edit db, lineup)

  // The rows stay valid, since the plan only puts a subject in a year that's ticked for it.
  prove every number: Int {
    if plan.puts_in(number, year) { planning.may_go_in(old db, number, year) }
  }

  prove if (old db).is_valid() { db.has_announced_where_ticked() }
  prove planning.only_announces(old db, db, plan, year)
  proof planning.later_years_stay(old db, db, year)
}

fn check_rules_out_only(ruled_out: [Int], staff: Staff, db: State, now: Now, year: Int) {
  claim succeeds == names_all(ruled_out, db, now, year)

  for other in years.ruled_out_by(staff, db, now, year) {
    if not ruled_out.has(other) {
      fail calls.invalid("Announcing {year} would now rule out {other}. Look it over again.")
    }
  }
}

// Saves who announced the year, and who was passed over.
fn close_year(edit db: State, tx: Tx, plan: Plan, year: Int) {
  proved require planning.follows_the_brief(db, plan)

  saved = access.open_year(db, year)
  losses = losers.passed_over(db, plan, year)
  announcement = Announcement {
    at: tx.now,
    by_id: tx.user_id,
    rival_titles: Frozen.of(losers.rival_titles(db, losses)),
    passed_over: Frozen.of(losses),
  }

  db.years.put(year, Year { ..saved, announcement })
}

fn mark_subjects(edit db: State, lineup: Lineup) {
  for done, pick in lineup.subjects {
    invariant db.subjects.size() == (old db).subjects.size()
    invariant every number: Int {
      if lineup.subjects[..done].any(it => it.number == number) {
        db.subjects.row(number) is some(now)
          and now.status == :announced(lineup.year)
          and identical((old db).subjects.row(number), some(Subject { ..now, status: :proposed }))
      } else {
        identical(db.subjects.row(number), (old db).subjects.row(number))
      }
    }

    subject = db.subjects.get(pick.number) else panic("the plan was made from these rows")
    if subject.status is not :proposed { panic("only a proposed subject is in the plan") }
    db.subjects.put(pick.number, Subject { ..subject, status: :announced(lineup.year) })
  }
}
