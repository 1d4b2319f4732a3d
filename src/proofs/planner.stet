// What the planner's helpers promise each other, and why a search that finds no room shows that
// there is none.
part of planner

// Nobody but the newcomer has gained or lost a place.
spec fn same_are_in(before: [Int?], after: [Int?], newcomer: Int) -> Bool {
  before.size == after.size and every rank in 0..before.size {
    rank == newcomer or has_place(before, rank) == has_place(after, rank)
  }
}

spec fn all_stay_in(before: [Int?], after: [Int?]) -> Bool {
  before.size == after.size
    and every rank in 0..before.size { (before[rank] is none) == (after[rank] is none) }
}

// The one at this rank may have lost some ticks, and no other has changed.
spec fn only_narrows(rank: Int, before: [Contender], after: [Contender]) -> Bool {
  before.size == after.size and every i, subject in after {
    if i == rank {
      subject.theme == before[i].theme and every year in subject.years { before[i].years.has(year) }
    } else {
      subject == before[i]
    }
  }
}

// Each subject that's ahead of this rank and has a place has that year as its only tick.
spec fn is_tied_before(rank: Int, ranked: [Contender], tied: [Contender], places: [Int?]) -> Bool {
  tied.size == ranked.size and places.size == ranked.size and every i, place in places {
    if i < rank and place is some(year) {
      tied[i].years == [year] and tied[i].theme == ranked[i].theme and ranked[i].years.has(year)
    } else {
      tied[i] == ranked[i]
    }
  }
}

// ## Themes

// Narrowing a subject's ticks doesn't change what it counts against.
proof fn only_themes_matter(rooms: Rooms, one: [Contender], other: [Contender]) {
  require one.size == other.size and every i, subject in one { subject.theme == other[i].theme }
  claim every places: List<Int?> {
    keeps_limits(rooms, one, places) == keeps_limits(rooms, other, places)
  }
}

proof fn loads_after_move(ranked: [Contender], places: [Int?], rank: Int, to: Int?) {
  require 0 <= rank < places.size and places.size == ranked.size
  claim every theme: Theme {
    every year: Int {
      load_of(theme, ranked, places.with_item_at(rank, to), year)
        == load_of(theme, ranked, places, year)
          + if ranked[rank].theme == theme {
            Int(to == year) - Int(places[rank] == year)
          } else {
            0
          }
    }
  }
}

// ## The search

spec fn stands_at(gate: Gate, subject: Contender, place: Int?) -> Bool {
  place == gate.year and (gate.theme is none or gate.theme == subject.theme)
}

// The gate has the theme if that has reached its limit in the year, and otherwise has none.
pub spec fn is_gate_for(
  theme: Theme,
  gate: Gate,
  rooms: Rooms,
  ranked: [Contender],
  places: [Int?],
) -> Bool {
  gate.theme
    == if is_closed(rooms, ranked, places, Gate { year: gate.year, theme }) {
      some(theme)
    } else {
      none
    }
}

spec fn only_movers_moved(before: [Int?], after: [Int?], movers: Map<Gate, Size>) -> Bool {
  before.size == after.size and every rank, place in after {
    place == before[rank] or any gate, mover in movers { mover == rank and place == gate.year }
  }
}

// A year only gains a subject of the theme that passes its own gate. Any other replaces its like.
spec fn may_gain(year: Int, theme: Theme, movers: Map<Gate, Size>, ranked: [Contender]) -> Bool {
  movers.get(Gate { year }) is some(rank) and ranked.get(rank)?.theme == theme
}

// Each of the subject's years has been reached.
spec fn Reach.covers(self, subject: Contender) -> Bool {
  every year in subject.years { @has_reached(year, subject.theme) }
}

// The occupants are just the subjects that stand at a gate that's been reached, once each.
spec fn Reach.lists_occupants(self, ranked: [Contender], places: [Int?]) -> Bool {
  places.size == ranked.size
    and @occupants.all_distinct(it => it)
    and (every rank in @occupants {
      rank < places.size and places[rank] is some(year) and @has_reached(year, ranked[rank].theme)
    })
    and every rank, place in places {
      if place is some(year) and @has_reached(year, ranked[rank].theme) { @occupants.has(rank) }
    }
}

// The gate is the one that this subject meets in one of its years.
spec fn may_pass(rank: Int, gate: Gate, rooms: Rooms, ranked: [Contender], places: [Int?]) -> Bool {
  0 <= rank < ranked.size
    and ranked[rank].years.has(gate.year)
    and is_gate_for(ranked[rank].theme, gate, rooms, ranked, places)
}

// It has all the gates that it had, and any new one is the mover's.
spec fn Reach.extends(
  self,
  earlier: Reach,
  mover: Size,
  rooms: Rooms,
  ranked: [Contender],
  places: [Int?],
) -> Bool {
  (every gate, _ in earlier.movers { @movers.has(gate) }) and every gate, rank in @movers {
    earlier.movers.get(gate) == rank
      or (rank == mover and may_pass(rank, gate, rooms, ranked, places))
  }
}

// Each gate's mover may pass it, and is the newcomer or has a place to leave.
spec fn Reach.is_sound(
  self,
  rooms: Rooms,
  ranked: [Contender],
  places: [Int?],
  newcomer: Int,
) -> Bool {
  @lists_occupants(ranked, places) and every gate, rank in @movers {
    may_pass(rank, gate, rooms, ranked, places) and (rank == newcomer or has_place(places, rank))
  }
}

// How many gates were reached before this one.
spec fn position_in(movers: Map<Gate, Size>, gate: Gate) -> Int {
  claim 0 <= result <= movers.size and (result < movers.size) == movers.has(gate)

  movers.keys().find(gate) else movers.size
}

// Each mover would leave a gate that was reached sooner, so a chain of moves can't go round.
spec fn leads_back(movers: Map<Gate, Size>, ranked: [Contender], places: [Int?]) -> Bool {
  every gate, rank in movers {
    if places.get(rank) is some(some(from)) and ranked.get(rank) is some(subject) {
      position_in(movers, first_gate(movers, from, subject.theme)) < position_in(movers, gate)
    }
  }
}

// ## When there's no room

// Room at one of these gates would let a subject of this theme into the year.
spec fn is_behind(gates: [Gate], year: Int, theme: Theme) -> Bool {
  gates.has(Gate { year }) or gates.has(Gate { year, theme })
}

// The year is full, or the theme has reached its limit there.
pub spec fn is_closed(rooms: Rooms, ranked: [Contender], places: [Int?], gate: Gate) -> Bool {
  match gate.theme {
    none => load(places, gate.year) >= issues_in(rooms, gate.year)
    some(theme) => limit_on(rooms, gate.year, theme) is some(most)
      and load_of(theme, ranked, places, gate.year) >= most
  }
}

// This is the counting argument of Hall's theorem. If some gates are closed, and neither their
// occupants nor the newcomer can go anywhere else, then there's one subject too many for them.
proof fn closed_gates_leave_no_room(
  rooms: Rooms,
  ranked: [Contender],
  places: [Int?],
  newcomer: Int,
  gates: [Gate],
  rivals: [Size],
) {
  require places.size == ranked.size and 0 <= newcomer < places.size and places[newcomer] is none
  require every gate in gates { is_closed(rooms, ranked, places, gate) }
  require every year in ranked[newcomer].years { is_behind(gates, year, ranked[newcomer].theme) }
  require every rank, place in places {
    if place is some(own) and is_behind(gates, own, ranked[rank].theme) {
      rivals.has(rank)
        and every year in ranked[rank].years { is_behind(gates, year, ranked[rank].theme) }
    }
  }

  claim is_crowded_out(rooms, ranked, newcomer, rivals)

  prove every other: List<Int?> {
    if is_arrangement(rooms, ranked, other)
        and every rival in rivals { has_place(other, rival) }
        and has_place(other, newcomer) {
      false
    }
  } by {
    spec now = charged(gates, ranked, places)
    spec then = charged(gates, ranked, other)

    // Those gates are closed, so the other arrangement can't have more behind them.
    prove every gate in gates { load_at(then, gate) <= load_at(now, gate) } by {
      charges_add_up(gates, ranked, places, gate)
      charges_add_up(gates, ranked, other, gate)
    }

    no_fuller_in_all(then, now, gates)

    // But it has all their occupants, and the newcomer too.
    one_more_in_all(then, now, gates, newcomer)
  }
}

// Charges each subject that has a place to one gate, so that none is counted twice. That's its
// year's if that is among `gates`, and otherwise its theme's.
spec fn charged(gates: [Gate], ranked: [Contender], places: [Int?]) -> [Gate?] {
  require places.size == ranked.size
  claim result.size == places.size
  claim every rank, gate in result { gate == charge(gates, ranked[rank].theme, places[rank]) }

  range_list(0, places.size).map(rank => charge(gates, ranked[rank].theme, places[rank]))
}

spec fn charge(gates: [Gate], theme: Theme, place: Int?) -> Gate? {
  year = try place
  if gates.has(Gate { year }) { Gate { year } } else { Gate { year, theme } }
}

spec fn load_at(charges: [Gate?], gate: Gate) -> Int { charges.count(it => it == gate) }

proof fn charges_add_up(gates: [Gate], ranked: [Contender], places: [Int?], gate: Gate) {
  require places.size == ranked.size and gates.has(gate)
  claim load_at(charged(gates, ranked, places), gate) == match gate.theme {
    none => load(places, gate.year)
    some(theme) => if gates.has(Gate { year: gate.year }) {
      0
    } else {
      load_of(theme, ranked, places, gate.year)
    }
  }

  spec charges = charged(gates, ranked, places)
  if gate.theme is some(theme) and not gates.has(Gate { year: gate.year }) {
    same_load(charges, gate, places_of(theme, ranked, places), gate.year)
  }
}

proof fn same_load(charges: [Gate?], gate: Gate, places: [Int?], year: Int) {
  require charges.size == places.size
  require every rank, place in places { (charges[rank] == gate) == (place == year) }
  claim load_at(charges, gate) == load(places, year)

  if places.size > 0 {
    same_load(charges[..places.size - 1], gate, places[..places.size - 1], year)
  }
}

spec fn is_among(charged_to: Gate?, gates: [Gate]) -> Bool {
  charged_to is some(gate) and gates.has(gate)
}

spec fn load_at_all(charges: [Gate?], gates: [Gate]) -> Int {
  charges.count(it => is_among(it, gates))
}

proof fn no_fuller_in_all(other: [Gate?], charges: [Gate?], gates: [Gate]) {
  require every gate in gates { load_at(other, gate) <= load_at(charges, gate) }
  claim load_at_all(other, gates) <= load_at_all(charges, gates)

  if gates.size > 0 {
    no_fuller_in_all(other, charges, gates[..gates.size - 1])

    // The last gate adds its own load to each side, unless it's a repeat.
    split_off_last_gate(other, gates)
    split_off_last_gate(charges, gates)
  }
}

proof fn split_off_last_gate(charges: [Gate?], gates: [Gate]) {
  require gates.size > 0

  spec rest = gates[..gates.size - 1]
  spec last = gates[gates.size - 1]
  claim load_at_all(charges, gates)
    == load_at_all(charges, rest) + if rest.has(last) { 0 } else { load_at(charges, last) }

  if charges.size > 0 { split_off_last_gate(charges[..charges.size - 1], gates) }
}

proof fn one_more_in_all(other: [Gate?], charges: [Gate?], gates: [Gate], newcomer: Int) {
  require other.size == charges.size and newcomer >= 0
  require every rank, gate in charges {
    if is_among(gate, gates) { is_among(other[rank], gates) }
  }

  require if newcomer < charges.size {
    charges[newcomer] is none and is_among(other[newcomer], gates)
  }

  claim load_at_all(other, gates) >= load_at_all(charges, gates) + Int(newcomer < charges.size)

  if charges.size > 0 {
    one_more_in_all(other[..charges.size - 1], charges[..charges.size - 1], gates, newcomer)
  }
}
