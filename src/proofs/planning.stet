// Carries what's proved of the planner, which knows subjects by rank, over to the saved rows.
part of planning

spec fn are_the_open_years(db: State, rooms: Rooms) -> Bool {
  every year: Int {
    planner.issues_in(rooms, year) == room_in(db, year)
      and rooms.has(year) == (room_in(db, year) > 0)
      and every theme: Theme {
        planner.limit_on(rooms, year, theme).map(most => Int(most)) == limit_in(db, year, theme)
      }
  }
}

// An arrangement by number is also one by rank.
proof fn allowed_by_rank(db: State, rooms: Rooms, ranked: [Contender], years: Map<Int, Int>) {
  require are_the_open_years(db, rooms) and are_the_contenders(db, ranked)

  spec places = ranked.map(it => years.get(it.number))
  claim if is_allowed(db, years) { planner.is_arrangement(rooms, ranked, places) }

  prove every year: Int {
    planner.load(places, year) <= years.values().count(it => it == year)
  } by {
    no_fuller_by_rank(ranked, years, year)
  }

  prove every year: Int {
    every theme: Theme {
      planner.load_of(theme, ranked, places, year) <= count_of_theme(db, years, year, theme)
    }
  } by {
    no_more_of_theme_by_rank(db, ranked, years, year, theme)
  }
}

// So one by number that had room for the loser would have room for it by rank.
proof fn no_room_by_number(db: State, rooms: Rooms, plan: Plan, loser: Int) {
  require are_the_open_years(db, rooms) and are_the_contenders(db, plan.ranked)
  require 0 <= loser < plan.ranked.size and plan.turns.size == plan.ranked.size
  require every rival in plan.turns[loser].rivals { rival < loser }
  require planner.is_crowded_out(rooms, plan.ranked, loser, plan.turns[loser].rivals)
  claim leave_no_room(db, rivals_of(plan, loser), plan.ranked[loser].number)

  prove every years: Map<Int, Int> {
    if is_allowed(db, years) and every rival in rivals_of(plan, loser) { years.has(rival) } {
      not years.has(plan.ranked[loser].number)
    }
  } by {
    allowed_by_rank(db, rooms, plan.ranked, years)
  }
}

// And so would one that gave a planned subject an earlier year.
proof fn no_earlier_by_number(db: State, rooms: Rooms, plan: Plan, rank: Int) {
  require are_the_open_years(db, rooms) and are_the_contenders(db, plan.ranked)
  require 0 <= rank < plan.ranked.size and plan.places.size == plan.ranked.size
  require is_in_order_of_support(db, plan.ranked)
  require planner.has_earliest_year(rooms, plan.ranked, plan.places, rank)
  claim if plan.places[rank] is some(year) {
    has_no_earlier_year(db, plan, plan.ranked[rank].number, year)
  }

  spec number = plan.ranked[rank].number
  prove every years: Map<Int, Int> {
    if is_allowed(db, years) and spares_the_better(db, plan, number, years) {
      not (years.get(number) is some(offered)
        and plan.places[rank] is some(year)
        and offered < year)
    }
  } by {
    allowed_by_rank(db, rooms, plan.ranked, years)
    prove not planner.is_earlier(plan.ranked.map(it => years.get(it.number)), plan.places, rank)
  }
}

// The year has closed and its subjects no longer compete, and nothing else has changed.
pub spec fn only_announces(before: State, after: State, plan: Plan, year: Int) -> Bool {
  (every other: Int {
    room_in(after, other) == if other == year { 0 } else { room_in(before, other) }
  })
    and (every other: Int {
      every theme: Theme {
        other == year or limit_in(after, other, theme) == limit_in(before, other, theme)
      }
    })
    and (every number: Int { after.support(number) == before.support(number) })
    and (every number: Int {
      every theme: Theme {
        has_theme(after, number, theme) == has_theme(before, number, theme)
      }
    })
    and every number: Int {
      every other: Int {
        may_go_in(after, number, other)
          == (other != year and may_go_in(before, number, other) and not plan.puts_in(number, year))
      }
    }
}

pub proof fn later_years_stay(before: State, after: State, year: Int) {
  claim if current_plan(before) returns plan
      and current_plan(after) returns next
      and only_announces(before, after, plan, year) {
    is_same_apart_from(year, plan, next)
  } by {
    if current_plan(before) returns plan
        and current_plan(after) returns next
        and only_announces(before, after, plan, year) {
      plans_agree(before, after, open_rooms(before), open_rooms(after), plan, next, year)
    }
  }
}

proof fn plans_agree(
  before: State,
  after: State,
  rooms: Rooms,
  later: Rooms,
  plan: Plan,
  next: Plan,
  year: Int,
) {
  require are_the_open_years(before, rooms) and are_the_open_years(after, later)
  require are_the_contenders(before, plan.ranked) and is_in_order_of_support(before, plan.ranked)
  require are_the_contenders(after, next.ranked) and is_in_order_of_support(after, next.ranked)
  require planner.is_fair(rooms, plan) and planner.is_fair(later, next)
  require only_announces(before, after, plan, year)
  claim is_same_apart_from(year, plan, next)

  spec numbers = plan.ranked.map(it => it.number)
  prove every subject in next.ranked {
    may_go_in(after, subject.number, subject.years[0]) and numbers.has(subject.number)
  }

  spec origin = next.ranked.map(it => numbers.find(it.number) else -1)
  prove every i, rank in origin {
    0 <= rank < plan.ranked.size and plan.ranked[rank].number == next.ranked[i].number
  }

  prove every rank, place in plan.places {
    if place is some(other) and other != year {
      may_go_in(after, plan.ranked[rank].number, other) and origin.has(rank)
    }
  }

  planner.the_rest_stay(rooms, plan, year, later, next, origin)
}

proof fn no_fuller_by_rank(ranked: [Contender], years: Map<Int, Int>, year: Int) {
  require ranked.all_distinct(it => it.number)
  claim planner.load(ranked.map(it => years.get(it.number)), year)
    <= years.values().count(it => it == year)

  spec here = ranked.filter(it => years.get(it.number) == year)
  spec numbers = years.entry_list().filter(it => it.value == year).map(it => it.key)
  pigeonhole(here, it => it.number, numbers)
}

proof fn no_more_of_theme_by_rank(
  db: State,
  ranked: [Contender],
  years: Map<Int, Int>,
  year: Int,
  theme: Theme,
) {
  require ranked.all_distinct(it => it.number)
  require every subject in ranked { has_theme(db, subject.number, subject.theme) }

  spec places = ranked.map(it => years.get(it.number))
  claim planner.load_of(theme, ranked, places, year) <= count_of_theme(db, years, year, theme)

  spec here = ranked.filter(it => it.theme == theme and years.get(it.number) == year)
  spec numbers = years.entry_list()
    .filter(it => it.value == year and has_theme(db, it.key, theme))
    .map(it => it.key)
  pigeonhole(here, it => it.number, numbers)
}

pub proof fn plan_needs_only_totals(one: State, other: State) {
  require one.has_same_totals(other)
  claim if current_plan(one) returns a and current_plan(other) returns b { identical(a, b) } by {
    prove identical(open_rooms(one), open_rooms(other))
    prove every (number, subject) in one.subjects.entries() {
      identical(
        as_contender(one, open_rooms(one), number, subject),
        as_contender(other, open_rooms(one), number, subject),
      )
    }

    prove identical(contenders(one, open_rooms(one)), contenders(other, open_rooms(one)))
  }
}
