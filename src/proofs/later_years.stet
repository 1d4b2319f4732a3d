// Why closing a year with its subjects leaves the others where they were. Each of the two plans can
// be turned into an arrangement for the other, so neither can be better for any subject.
part of planner

// `rest` are the subjects that still compete once `year` has closed, and `origin` has the rank that
// each had in the plan.
pub spec fn are_the_rest(plan: Plan, year: Int, rest: [Contender], origin: [Int]) -> Bool {
  origin.size == rest.size
    and plan.places.size == plan.ranked.size
    and (every i, a in origin {
      every j, b in origin { (i < j) == (a < b) }
    })
    and (every i, rank in origin {
      0 <= rank < plan.places.size
        and plan.places[rank] != year
        and rest[i].theme == plan.ranked[rank].theme
        and every tick: Int {
          rest[i].years.has(tick) == (tick != year and plan.ranked[rank].years.has(tick))
        }
    })
    and every rank, place in plan.places { place is none or place == year or origin.has(rank) }
}

pub spec fn only_closes(year: Int, rooms: Rooms, later: Rooms) -> Bool {
  every other: Int {
    issues_in(later, other) == (if other == year { 0 } else { issues_in(rooms, other) })
      and every theme: Theme {
        other == year or limit_on(later, other, theme) == limit_on(rooms, other, theme)
      }
  }
}

pub proof fn the_rest_stay(
  rooms: Rooms,
  plan: Plan,
  year: Int,
  later: Rooms,
  next: Plan,
  origin: [Int],
) {
  require is_fair(rooms, plan) and is_fair(later, next)
  require only_closes(year, rooms, later) and are_the_rest(plan, year, next.ranked, origin)
  claim every i, rank in origin { next.places[i] == plan.places[rank] }

  // The old plan without that year, and the new plan with it.
  spec without = origin.map(rank => plan.places[rank])
  spec joined = range_list(0, plan.places.size).map(rank => {
    if origin.find(rank) is some(i) { next.places[i] } else { plan.places[rank] }
  })

  prove every i, rank in origin { joined[rank] == next.places[i] }
  prove every other: Int { load(without, other) <= load(plan.places, other) } by {
    no_fuller_by(origin, without, plan.places, other)
  }

  prove every other: Int {
    other == year or load(joined, other) <= load(next.places, other)
  } by {
    if other != year {
      no_fuller_by(
        range_list(0, joined.size).map(rank => origin.find(rank) else -1),
        joined,
        next.places,
        other,
      )
    }
  }

  prove load(joined, year) <= load(plan.places, year) by {
    no_fuller_by(range_list(0, joined.size), joined, plan.places, year)
  }

  without_keeps_limits(rooms, plan, year, later, next, origin, without)
  joined_keeps_limits(rooms, plan, year, later, next, origin, joined)
  prove is_arrangement(later, next.ranked, without)
  prove is_arrangement(rooms, plan.ranked, joined)
  same_get_in(rooms, plan, later, next, origin, without, joined, origin.size)
  same_years(rooms, plan, later, next, origin, without, joined, origin.size)
}

proof fn without_keeps_limits(
  rooms: Rooms,
  plan: Plan,
  year: Int,
  later: Rooms,
  next: Plan,
  origin: [Int],
  without: [Int?],
) {
  require only_closes(year, rooms, later) and are_the_rest(plan, year, next.ranked, origin)
  require keeps_limits(rooms, plan.ranked, plan.places)
  require without.size == origin.size
    and every i, rank in origin { without[i] == plan.places[rank] }
  claim keeps_limits(later, next.ranked, without)

  prove every theme: Theme { load_of(theme, next.ranked, without, year) == 0 }
  prove every theme: Theme {
    every other: Int {
      load_of(theme, next.ranked, without, other) <= load_of(theme, plan.ranked, plan.places, other)
    }
  } by {
    no_fuller_by(
      origin,
      places_of(theme, next.ranked, without),
      places_of(theme, plan.ranked, plan.places),
      other,
    )
  }
}

proof fn joined_keeps_limits(
  rooms: Rooms,
  plan: Plan,
  year: Int,
  later: Rooms,
  next: Plan,
  origin: [Int],
  joined: [Int?],
) {
  require only_closes(year, rooms, later) and are_the_rest(plan, year, next.ranked, origin)
  require keeps_limits(rooms, plan.ranked, plan.places)
    and is_arrangement(later, next.ranked, next.places)
  require joined.size == plan.places.size and every rank, place in joined {
    place == if origin.find(rank) is some(i) { next.places[i] } else { plan.places[rank] }
  }

  claim keeps_limits(rooms, plan.ranked, joined)

  prove every theme: Theme {
    every other: Int {
      other == year
        or load_of(theme, plan.ranked, joined, other)
          <= load_of(theme, next.ranked, next.places, other)
    }
  } by {
    if other != year {
      no_fuller_by(
        range_list(0, joined.size).map(rank => origin.find(rank) else -1),
        places_of(theme, plan.ranked, joined),
        places_of(theme, next.ranked, next.places),
        other,
      )
    }
  }

  prove every theme: Theme {
    load_of(theme, plan.ranked, joined, year) <= load_of(theme, plan.ranked, plan.places, year)
  } by {
    no_fuller_by(
      range_list(0, joined.size),
      places_of(theme, plan.ranked, joined),
      places_of(theme, plan.ranked, plan.places),
      year,
    )
  }
}

// Each subject that's in the year in `one` has its own counterpart there in `other`.
proof fn no_fuller_by(counterpart: [Int], one: [Int?], other: [Int?], year: Int) {
  require counterpart.size == one.size
  require every i, place in one {
    if place == year {
      0 <= counterpart[i] < other.size
        and other[counterpart[i]] == year
        and every j in 0..i { counterpart[j] != counterpart[i] }
    }
  }

  claim load(one, year) <= load(other, year)

  if one.size > 0 {
    spec last = one.size - 1
    spec others = if one[last] == year {
      other.with_item_at(counterpart[last], none)
    } else {
      other
    }

    no_fuller_by(counterpart[..last], one[..last], others, year)
  }
}

spec fn are_swapped(
  rooms: Rooms,
  plan: Plan,
  later: Rooms,
  next: Plan,
  origin: [Int],
  without: [Int?],
  joined: [Int?],
) -> Bool {
  is_fair(rooms, plan)
    and is_fair(later, next)
    and is_arrangement(later, next.ranked, without)
    and is_arrangement(rooms, plan.ranked, joined)
    and origin.size == without.size
    and (every i, a in origin {
      every j, b in origin { (i < j) == (a < b) }
    })
    and (every i, rank in origin {
      0 <= rank < joined.size and without[i] == plan.places[rank] and joined[rank] == next.places[i]
    })
    and every rank, place in joined { origin.has(rank) or place == plan.places[rank] }
}

proof fn same_get_in(
  rooms: Rooms,
  plan: Plan,
  later: Rooms,
  next: Plan,
  origin: [Int],
  without: [Int?],
  joined: [Int?],
  count: Int,
) {
  require are_swapped(rooms, plan, later, next, origin, without, joined)
    and 0 <= count <= origin.size
  claim every i in 0..count { (next.places[i] is none) == (without[i] is none) }

  if count > 0 {
    spec i = count - 1
    same_get_in(rooms, plan, later, next, origin, without, joined, i)
    prove every rival in next.turns[i].rivals { has_place(without, rival) }
    prove every rival in plan.turns[origin[i]].rivals { has_place(joined, rival) }
    prove has_place(next.places, i) or not has_place(without, i)
    prove has_place(plan.places, origin[i]) or not has_place(joined, origin[i])
  }
}

proof fn same_years(
  rooms: Rooms,
  plan: Plan,
  later: Rooms,
  next: Plan,
  origin: [Int],
  without: [Int?],
  joined: [Int?],
  count: Int,
) {
  require are_swapped(rooms, plan, later, next, origin, without, joined)
    and 0 <= count <= origin.size
  require all_stay_in(next.places, without)
  claim every i in 0..count { next.places[i] == without[i] }

  if count > 0 {
    spec i = count - 1
    same_years(rooms, plan, later, next, origin, without, joined, i)
    prove only_rearranges_from(i, next.places, without)
    prove only_rearranges_from(origin[i], plan.places, joined)
    prove not is_earlier(without, next.places, i)
    prove not is_earlier(joined, plan.places, origin[i])
  }
}
