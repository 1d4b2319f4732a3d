// A year's lineup: what the plan has for it, as the secretary looks it over before announcing it.
import calls
import ./access
import ./planner { Plan }
import ./planning
import ./rows { AnniversaryYear, Limits, Story, Theme }
import ./state { State }

// What the secretary is asked to agree to. It leaves out the votes, and is in order of proposal, so
// a vote that changes nothing doesn't get in their way.
pub data Lineup { year: Int, issues: Int, limits: Limits, subjects: List<Pick> }

// A subject in a lineup, with all that's printed on its stamp, and the story that's frozen with it.
pub data Pick {
  key number: Int,
  title: Text,
  theme: Theme,
  anniversary_of: AnniversaryYear?,
  story: Story,
}

pub spec fn is_shown_as_saved(db: State, pick: Pick) -> Bool {
  db.subjects.row(pick.number) is some(saved)
    and saved.details.title == pick.title
    and saved.details.theme == pick.theme
    and saved.details.anniversary_of == pick.anniversary_of
    and saved.details.story == pick.story
}

pub spec fn keeps_its_limits(lineup: Lineup) -> Bool {
  every theme: Theme {
    if lineup.limits.get(theme) is some(most) {
      lineup.subjects.count(it => it.theme == theme) <= most
    }
  }
}

// Fails unless this is the year that's to be announced next.
pub fn of(db: State, plan: Plan, year: Int) -> Lineup {
  proved require plan.places.size == plan.ranked.size
  claim succeeds
    == (db.is_open(year) and every other: Int {
      if db.is_open(other) { year <= other }
    })

  claim if succeeds {
    result.year == year and every number: Int {
      result.subjects.any(it => it.number == number) == plan.puts_in(number, year)
    }
  }

  claim if succeeds {
    db.years.row(year)?.issues == result.issues
      and identical(db.years.row(year)?.limits, some(result.limits))
      and every pick in result.subjects { is_shown_as_saved(db, pick) }
  }

  claim if succeeds and planning.follows_the_brief(db, plan) { keeps_its_limits(result) }

  saved = access.open_year(db, year)
  if planning.open_rooms(db).keys().min() is some(first) and first < year {
    fail calls.invalid("{first} has to be announced or removed before {year}.")
  }

  var subjects = List<Pick>()
  for rank, place in plan.places {
    invariant if planning.are_the_contenders(db, plan.ranked) {
      every theme: Theme {
        subjects.count(it => it.theme == theme)
          == planner.load(planner.places_of(theme, plan.ranked, plan.places)[..rank], year)
      }
    }

    if place == year { subjects.push(pick_of(db, plan.ranked[rank].number)) }
  }

  Lineup {
    year,
    issues: saved.issues,
    limits: saved.limits,
    subjects: subjects.sorted_by(it => it.number),
  }
}

fn pick_of(db: State, number: Int) -> Pick {
  claim result.number == number and is_shown_as_saved(db, result)

  details = db.subjects.get(number)?.details else panic("it's in the plan")
  Pick {
    number,
    title: details.title,
    theme: details.theme,
    anniversary_of: details.anniversary_of,
    story: details.story,
  }
}
