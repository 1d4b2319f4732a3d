// What the planner's helpers promise each other, and why a search that finds no room shows that
// there is none.
part of planner

// Nobody but the newcomer has gained or lost a place.
spec fn same_are_in(before: [Int?], after: [Int?], newcomer: Int) -> Bool {
  before.size == after.size and every rank in 0..before.size {
    rank == newcomer or has_place(before, rank) == has_place(after, rank)
  }
}

spec fn all_stay_in(before: [Int?], after: [Int?]) -> Bool {
  before.size == after.size
    and every rank in 0..before.size { (before[rank] is none) == (after[rank] is none) }
}

// The one at this rank may have lost some ticks, and no other has changed.
spec fn only_narrows(rank: Int, before: [Contender], after: [Contender]) -> Bool {
  before.size == after.size and every i, subject in after {
    if i == rank {
      every year in subject.years { before[i].years.has(year) }
    } else {
      subject == before[i]
    }
  }
}

// Each subject that's ahead of this rank and has a place has that year as its only tick.
spec fn is_tied_before(rank: Int, ranked: [Contender], tied: [Contender], places: [Int?]) -> Bool {
  tied.size == ranked.size and places.size == ranked.size and every i, place in places {
    if i < rank and place is some(year) {
      tied[i].years == [year] and ranked[i].years.has(year)
    } else {
      tied[i] == ranked[i]
    }
  }
}

spec fn only_movers_moved(before: [Int?], after: [Int?], movers: Map<Int, Size>) -> Bool {
  before.size == after.size and every rank, place in after {
    place == before[rank] or (place is some(year) and movers.get(year) == rank)
  }
}

// Each of the subject's years has been reached.
spec fn Reach.covers(self, subject: Contender) -> Bool {
  every year in subject.years { @movers.has(year) }
}

// The occupants are just the subjects that are in a year that's been reached.
spec fn Reach.lists_occupants(self, places: [Int?]) -> Bool {
  every rank in @occupants {
    rank < places.size and places[rank] is some(year) and @movers.has(year)
  }
    and every rank, place in places {
      if place is some(year) and @movers.has(year) { @occupants.has(rank) }
    }
}

// It has all the years that it had, and any new one is the mover's.
spec fn Reach.extends(self, earlier: Reach, mover: Size, subject: Contender) -> Bool {
  every year, _ in earlier.movers { @movers.has(year) } and every year, rank in @movers {
    earlier.movers.get(year) == rank or (rank == mover and subject.years.has(year))
  }
}

// Each year's mover may go there, and is the newcomer or has a place to leave.
spec fn Reach.is_sound(self, ranked: [Contender], places: [Int?], newcomer: Int) -> Bool {
  @lists_occupants(places) and every year, rank in @movers {
    rank < ranked.size
      and ranked[rank].years.has(year)
      and (rank == newcomer or has_place(places, rank))
  }
}

// How many years were reached before this one.
spec fn position_in(movers: Map<Int, Size>, year: Int) -> Int {
  claim 0 <= result <= movers.size and (result < movers.size) == movers.has(year)

  movers.keys().find(year) else movers.size
}

// Each mover would leave a year that was reached sooner, so a chain of moves can't go round.
spec fn leads_back(movers: Map<Int, Size>, places: [Int?]) -> Bool {
  every year, rank in movers {
    if places.get(rank) is some(some(from)) {
      position_in(movers, from) < position_in(movers, year)
    }
  }
}

spec fn is_among(place: Int?, years: [Int]) -> Bool { place is some(year) and years.has(year) }

spec fn load_of_all(places: [Int?], years: [Int]) -> Int { places.count(it => is_among(it, years)) }

// This is the counting argument of Hall's theorem. If some years are full, and neither their
// occupants nor the newcomer can go anywhere else, then there's one subject too many for them.
proof fn full_years_leave_no_room(
  issues: Issues,
  ranked: [Contender],
  places: [Int?],
  newcomer: Int,
  years: [Int],
  rivals: [Size],
) {
  require places.size == ranked.size and 0 <= newcomer < places.size and places[newcomer] is none
  require every year in years { load(places, year) >= (issues.get(year) else 0) }
  require every year in ranked[newcomer].years { years.has(year) }
  require every rank, place in places {
    if is_among(place, years) {
      rivals.has(rank) and every year in ranked[rank].years { years.has(year) }
    }
  }

  claim is_crowded_out(issues, ranked, newcomer, rivals)

  prove every other: List<Int?> {
    if is_arrangement(issues, ranked, other)
        and every rival in rivals { has_place(other, rival) }
        and has_place(other, newcomer) {
      false
    }
  } by {
    // Those years are full, so the other arrangement can't have more in them.
    no_fuller_in_all(other, places, years)

    // But it has all their occupants, and the newcomer too.
    one_more_in_all(other, places, years, newcomer)
  }
}

proof fn no_fuller_in_all(other: [Int?], places: [Int?], years: [Int]) {
  require every year in years { load(other, year) <= load(places, year) }
  claim load_of_all(other, years) <= load_of_all(places, years)

  if years.size > 0 {
    no_fuller_in_all(other, places, years[..years.size - 1])

    // The last year adds its own load to each side, unless it's a repeat.
    split_off_last_year(other, years)
    split_off_last_year(places, years)
  }
}

proof fn split_off_last_year(places: [Int?], years: [Int]) {
  require years.size > 0

  spec rest = years[..years.size - 1]
  spec last = years[years.size - 1]
  claim load_of_all(places, years)
    == load_of_all(places, rest) + if rest.has(last) { 0 } else { load(places, last) }

  if places.size > 0 { split_off_last_year(places[..places.size - 1], years) }
}

proof fn one_more_in_all(other: [Int?], places: [Int?], years: [Int], newcomer: Int) {
  require other.size == places.size and newcomer >= 0
  require every rank, place in places {
    if is_among(place, years) { is_among(other[rank], years) }
  }

  require if newcomer < places.size {
    places[newcomer] is none and is_among(other[newcomer], years)
  }

  claim load_of_all(other, years) >= load_of_all(places, years) + Int(newcomer < places.size)

  if places.size > 0 {
    one_more_in_all(other[..places.size - 1], places[..places.size - 1], years, newcomer)
  }
}
