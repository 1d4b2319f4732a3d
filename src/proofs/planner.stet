// What the planner's helpers promise each other, and why a search that finds no room shows that
// there is none.
part of planner

// Nobody but the newcomer has gained or lost a place.
spec fn same_are_in(before: [Int?], after: [Int?], newcomer: Int) -> Bool {
  before.size == after.size and every rank in 0..before.size {
    rank == newcomer or has_place(before, rank) == has_place(after, rank)
  }
}

spec fn all_stay_in(before: [Int?], after: [Int?]) -> Bool {
  before.size == after.size
    and every rank in 0..before.size { (before[rank] is none) == (after[rank] is none) }
}

// The one at this rank may have lost some ticks, and no other has changed.
spec fn only_narrows(rank: Int, before: [Contender], after: [Contender]) -> Bool {
  before.size == after.size and every i, subject in after {
    if i == rank {
      subject.theme == before[i].theme and every year in subject.years { before[i].years.has(year) }
    } else {
      subject == before[i]
    }
  }
}

// Each subject that's ahead of this rank and has a place has that year as its only tick.
spec fn is_tied_before(rank: Int, ranked: [Contender], tied: [Contender], places: [Int?]) -> Bool {
  tied.size == ranked.size and places.size == ranked.size and every i, place in places {
    if i < rank and place is some(year) {
      tied[i].years == [year] and tied[i].theme == ranked[i].theme and ranked[i].years.has(year)
    } else {
      tied[i] == ranked[i]
    }
  }
}

// Room at one of these gates would let a subject of this theme into the year.
spec fn is_behind(gates: [Gate], year: Int, theme: Theme) -> Bool {
  gates.has(Gate { year }) or gates.has(Gate { year, theme })
}

// The year is full, or the theme has reached its limit there.
spec fn is_closed(rooms: Rooms, ranked: [Contender], places: [Int?], gate: Gate) -> Bool {
  match gate.theme {
    none => load(places, gate.year) >= issues_in(rooms, gate.year)
    some(theme) => limit_on(rooms, gate.year, theme) is some(most)
      and load(places_of(theme, ranked, places), gate.year) >= most
  }
}

// This is the counting argument of Hall's theorem. If some gates are closed, and neither their
// occupants nor the newcomer can go anywhere else, then there's one subject too many for them.
proof fn closed_gates_leave_no_room(
  rooms: Rooms,
  ranked: [Contender],
  places: [Int?],
  newcomer: Int,
  gates: [Gate],
  rivals: [Size],
) {
  require places.size == ranked.size and 0 <= newcomer < places.size and places[newcomer] is none
  require every gate in gates { is_closed(rooms, ranked, places, gate) }
  require every year in ranked[newcomer].years { is_behind(gates, year, ranked[newcomer].theme) }
  require every rank, place in places {
    if place is some(own) and is_behind(gates, own, ranked[rank].theme) {
      rivals.has(rank)
        and every year in ranked[rank].years { is_behind(gates, year, ranked[rank].theme) }
    }
  }

  claim is_crowded_out(rooms, ranked, newcomer, rivals)
}
