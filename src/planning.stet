// Feeds the saved years, subjects and votes to the planner. The plan isn't saved, so it can't be
// out of date.
part proofs/planning

import ./planner { Contender, Plan, Room, Rooms }
import ./rows { Subject, Theme }
import ./state { State }

// ## The brief's rule
// These read the saved rows alone, and share no code with the planner or with what feeds it.

// The subject is under consideration, and this is an open year that's ticked for it.
pub spec fn may_go_in(db: State, number: Int, year: Int) -> Bool {
  db.subjects.row(number) is some(subject)
    and subject.status is :proposed
    and subject.details.years.any(tick => tick == year)
    and room_in(db, year) > 0
}

pub spec fn room_in(db: State, year: Int) -> Int {
  if db.years.row(year) is some(saved) and saved.announcement is none { saved.issues } else { 0 }
}

// The limit that an open year has on a theme, if any.
pub spec fn limit_in(db: State, year: Int, theme: Theme) -> Int? {
  if db.years.row(year) is some(saved)
      and saved.announcement is none
      and saved.limits.get(theme) is some(most) {
    Int(most)
  } else {
    none
  }
}

pub spec fn has_theme(db: State, number: Int, theme: Theme) -> Bool {
  db.subjects.row(number) is some(subject) and subject.details.theme == theme
}

pub spec fn is_better_supported(db: State, one: Int, other: Int) -> Bool {
  db.support(one) > db.support(other) or (db.support(one) == db.support(other) and one < other)
}

// A year for each of some subjects, by their numbers, with no year overfull or over a limit.
pub spec fn is_allowed(db: State, years: Map<Int, Int>) -> Bool {
  (every number, year in years { may_go_in(db, number, year) })
    and every year: Int { years.values().count(it => it == year) <= room_in(db, year) }
    and every year: Int {
      every theme: Theme {
        if limit_in(db, year, theme) is some(most) {
          count_of_theme(db, years, year, theme) <= most
        }
      }
    }
}

spec fn count_of_theme(db: State, years: Map<Int, Int>, year: Int, theme: Theme) -> Int {
  years.entry_list().count(it => it.value == year and has_theme(db, it.key, theme))
}

// However the rivals are arranged, there's no room left for the loser.
pub spec fn leave_no_room(db: State, rivals: [Int], loser: Int) -> Bool {
  every years: Map<Int, Int> {
    if is_allowed(db, years) and every rival in rivals { years.has(rival) } { not years.has(loser) }
  }
}

// These are the subjects that compete, once each, with their saved votes, themes and open ticks.
pub spec fn are_the_contenders(db: State, listed: [Contender]) -> Bool {
  listed.all_distinct(it => it.number)
    and (every contender in listed { is_as_saved(db, contender) })
    and every number: Int { is_listed_if_it_competes(db, listed, number) }
}

pub spec fn is_listed_if_it_competes(db: State, listed: [Contender], number: Int) -> Bool {
  every year: Int {
    if may_go_in(db, number, year) {
      any contender in listed { contender.number == number }
    }
  }
}

pub spec fn is_as_saved(db: State, contender: Contender) -> Bool {
  contender.votes == db.support(contender.number)
    and has_theme(db, contender.number, contender.theme)
    and not contender.years.is_empty()
    and every year: Int {
      contender.years.has(year) == may_go_in(db, contender.number, year)
    }
}

pub spec fn rivals_of(plan: Plan, rank: Int) -> [Int] {
  require 0 <= rank < plan.turns.size
  require every rival in plan.turns[rank].rivals { rival < plan.ranked.size }

  plan.turns[rank].rivals.map(rival => plan.ranked[rival].number)
}

pub spec fn follows_the_brief(db: State, plan: Plan) -> Bool {
  are_the_contenders(db, plan.ranked)
    and plan.places.size == plan.ranked.size
    and plan.turns.size == plan.ranked.size
    and is_in_order_of_support(db, plan.ranked)
    and places_are_allowed(db, plan)
    and losers_are_crowded_out(db, plan)
}

spec fn is_in_order_of_support(db: State, ranked: [Contender]) -> Bool {
  every i, one in ranked {
    every j, other in ranked {
      if i < j { is_better_supported(db, one.number, other.number) }
    }
  }
}

// Each subject that gets in has an open year that's ticked for it, and no year is overfull
// or over a limit.
spec fn places_are_allowed(db: State, plan: Plan) -> Bool {
  require plan.places.size == plan.ranked.size

  (every rank, place in plan.places {
    if place is some(year) { may_go_in(db, plan.ranked[rank].number, year) }
  })
    and (every year: Int { plan.places.count(it => it == year) <= room_in(db, year) })
    and every year: Int {
      every theme: Theme {
        if limit_in(db, year, theme) is some(most) {
          planner.load_of(theme, plan.ranked, plan.places, year) <= most
        }
      }
    }
}

// A subject is only left out if better-supported ones that did get in leave no room for it.
spec fn losers_are_crowded_out(db: State, plan: Plan) -> Bool {
  require plan.places.size == plan.ranked.size and plan.turns.size == plan.ranked.size

  (every rank, turn in plan.turns {
    every rival in turn.rivals { rival < rank and plan.places[rival] is not none }
  })
    and every rank, place in plan.places {
      if place is none {
        leave_no_room(db, rivals_of(plan, rank), plan.ranked[rank].number)
      }
    }
}

// ## Support earns the earlier year

// No planned subject could have an earlier year by rearranging only less-supported ones, with all
// of them staying in the plan.
spec fn years_are_earned(db: State, plan: Plan) -> Bool {
  require plan.places.size == plan.ranked.size

  every rank, place in plan.places {
    if place is some(year) {
      has_no_earlier_year(db, plan, plan.ranked[rank].number, year)
    }
  }
}

spec fn has_no_earlier_year(db: State, plan: Plan, number: Int, year: Int) -> Bool {
  require plan.places.size == plan.ranked.size

  every years: Map<Int, Int> {
    if is_allowed(db, years) and spares_the_better(db, plan, number, years) {
      not (years.get(number) is some(offered) and offered < year)
    }
  }
}

// Every planned subject has one of `years`, and the same one if it's better supported than this.
spec fn spares_the_better(db: State, plan: Plan, number: Int, years: Map<Int, Int>) -> Bool {
  require plan.places.size == plan.ranked.size

  every rank, place in plan.places {
    if place is some(year) {
      years.get(plan.ranked[rank].number) is some(given)
        and (given == year or not is_better_supported(db, plan.ranked[rank].number, number))
    }
  }
}

// The same subjects are planned for the same years, apart from this one.
pub spec fn is_same_apart_from(year: Int, before: Plan, after: Plan) -> Bool {
  every number: Int {
    every other: Int {
      after.puts_in(number, other) == (other != year and before.puts_in(number, other))
    }
  }
}

// ## The plan

pub fn current_plan(db: State) -> Plan {
  claim follows_the_brief(db, result)
  claim years_are_earned(db, result)
  claim identical(result, planner.draw_up(open_rooms(db), contenders(db, open_rooms(db))))

  rooms = open_rooms(db)
  plan = planner.draw_up(rooms, contenders(db, rooms))
  prove every rank, place in plan.places {
    if place is none {
      leave_no_room(db, rivals_of(plan, rank), plan.ranked[rank].number)
    }
  } by {
    no_room_by_number(db, rooms, plan, rank)
  }

  prove every rank, place in plan.places {
    if place is some(year) {
      has_no_earlier_year(db, plan, plan.ranked[rank].number, year)
    }
  } by {
    no_earlier_by_number(db, rooms, plan, rank)
  }

  plan
}

pub fn open_rooms(db: State) -> Rooms {
  // It has each year that's open, with its issues and its limits, and no other.
  claim every year, room in result {
    db.years.row(year) is some(saved)
      and saved.announcement is none
      and saved.issues == room.issues
      and identical(saved.limits, room.limits)
  }

  claim every (year, saved) in db.years.entries() {
    saved.announcement is not none or result.has(year)
  }

  claim are_the_open_years(db, result)

  var rooms = Rooms()
  for (year, saved) in db.years.all().to_list() {
    if saved.announcement is none {
      rooms[year] = Room { issues: saved.issues, limits: saved.limits }
    }
  }

  rooms
}

// The subjects that are under consideration, and have a tick for an open year.
fn contenders(db: State, rooms: Rooms) -> List<Contender> {
  proved require are_the_open_years(db, rooms)
  claim are_the_contenders(db, result)
  claim result == db.subjects.entries()
    .filter_map(((number, subject)) => as_contender(db, rooms, number, subject))

  var found = List<Contender>()
  for done, (number, subject) in db.subjects.all().to_list() {
    invariant every listed in found { is_as_saved(db, listed) }
    invariant every (earlier, _) in db.subjects.entries()[..done] {
      is_listed_if_it_competes(db, found, earlier)
    }

    contender = as_contender(db, rooms, number, subject) else continue
    prove is_as_saved(db, contender)
    found.push(contender)
  }

  found
}

fn as_contender(db: State, rooms: Rooms, number: Int, subject: Subject) -> Contender? {
  years = subject.details.years.map(year => Int(year)).filter(year => rooms.has(year))
  if subject.status is not :proposed or years.is_empty() { return none }
  Contender { number, votes: db.votes_for(number), theme: subject.details.theme, years }
}
