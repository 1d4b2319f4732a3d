// Decides which subjects get in, and in which years. It works on plain values, and knows nothing of
// the store. A subject is known here by its rank, which is its position in order of support.
part proofs/later_years
part proofs/planner

import ./rows { Limit, Limits, Theme }

// What each open year has room for. Any other year has no issues.
pub type Rooms = Map<Int, Room>
pub data Room { issues: Size, limits: Limits = Map() }

pub fn issues_in(rooms: Rooms, year: Int) -> Size { rooms.get(year)?.issues else 0 }

pub fn limit_on(rooms: Rooms, year: Int, theme: Theme) -> Limit? {
  (try rooms.get(year)).limits.get(theme)
}

// `number` is the subject's place in the order of proposals.
pub data Contender { number: Int, votes: Size, theme: Theme, years: List<Int> }

// What happened when a subject's turn came. If it didn't get in, `rivals` crowded it out.
pub data Turn { rivals: List<Size> = [] }

// Each list is by rank. A subject's place is its year, or none if it's left out.
pub data Plan { ranked: List<Contender>, places: List<Int?>, turns: List<Turn> }

pub fn Plan.puts_in(self, number: Int, year: Int) -> Bool {
  any rank, place in @places { place == year and @ranked[rank].number == number }
}

// The ranks of the subjects that are ticked for this year and left out, best supported first.
pub fn Plan.losers_of(self, year: Int) -> List<Size> {
  proved require @places.size == @ranked.size
  claim every rank: Size {
    result.has(rank)
      == (rank < @places.size and @places[rank] is none and @ranked[rank].years.has(year))
  }

  claim every i in 1..result.size { result[i - 1] < result[i] }

  var ranks = List<Size>()
  for rank, place in @places {
    if place is none and @ranked[rank].years.has(year) { ranks.push(rank) }
  }

  ranks
}

spec fn is_ahead(a: Contender, b: Contender) -> Bool {
  a.votes > b.votes or (a.votes == b.votes and a.number <= b.number)
}

// Each subject that has a place is in a year that's ticked for it, and no year is overfull or over
// a limit.
pub spec fn is_arrangement(rooms: Rooms, ranked: [Contender], places: [Int?]) -> Bool {
  places.size == ranked.size
    and every rank, place in places {
      if place is some(year) { ranked[rank].years.has(year) }
    }
    and (every year: Int { load(places, year) <= issues_in(rooms, year) })
    and keeps_limits(rooms, ranked, places)
}

pub spec fn keeps_limits(rooms: Rooms, ranked: [Contender], places: [Int?]) -> Bool {
  every year: Int {
    every theme: Theme {
      if limit_on(rooms, year, theme) is some(most) { load_of(theme, ranked, places, year) <= most }
    }
  }
}

pub spec fn load_of(theme: Theme, ranked: [Contender], places: [Int?], year: Int) -> Int {
  load(places_of(theme, ranked, places), year)
}

// The same places, with every subject of another theme left out.
pub spec fn places_of(theme: Theme, ranked: [Contender], places: [Int?]) -> [Int?] {
  claim result.size == places.size
  claim every rank, place in result {
    place == if ranked.get(rank)?.theme == theme { places[rank] } else { none }
  }

  range_list(0, places.size).map(rank => {
    if ranked.get(rank)?.theme == theme { places[rank] } else { none }
  })
}

// No arrangement at all has a place for the loser and for each of its rivals.
pub spec fn is_crowded_out(rooms: Rooms, ranked: [Contender], loser: Int, rivals: [Size]) -> Bool {
  every other: List<Int?> {
    if is_arrangement(rooms, ranked, other) and every rival in rivals { has_place(other, rival) } {
      not has_place(other, loser)
    }
  }
}

pub spec fn load(places: [Int?], year: Int) -> Int { places.count(it => it == year) }
pub spec fn has_place(places: [Int?], rank: Int) -> Bool { places.get(rank) is some(some(_)) }

// Those that have a place all have one in `other` too, and the same one if they're ahead of `rank`.
pub spec fn only_rearranges_from(rank: Int, places: [Int?], other: [Int?]) -> Bool {
  other.size == places.size and every i, place in places {
    if place is not none { other[i] is not none and (i >= rank or other[i] == place) }
  }
}

// Rearranging only less-supported subjects, with all of them staying in, gives it no earlier year.
pub spec fn has_earliest_year(
  rooms: Rooms,
  ranked: [Contender],
  places: [Int?],
  rank: Int,
) -> Bool {
  every other: List<Int?> {
    if is_arrangement(rooms, ranked, other) and only_rearranges_from(rank, places, other) {
      not is_earlier(other, places, rank)
    }
  }
}

pub spec fn is_earlier(other: [Int?], places: [Int?], rank: Int) -> Bool {
  other.get(rank) is some(some(offered)) and places.get(rank) is some(some(year)) and offered < year
}

spec fn is_ranking_of(contenders: [Contender], ranked: [Contender]) -> Bool {
  is_permutation(ranked, contenders) and every i, a in ranked {
    every j, b in ranked {
      if i < j { is_ahead(a, b) }
    }
  }
}

// A subject is only left out if it can't fit beside better-supported ones that did get in.
spec fn admits_by_support(rooms: Rooms, plan: Plan) -> Bool {
  is_arrangement(rooms, plan.ranked, plan.places)
    and plan.turns.size == plan.ranked.size
    and (every rank, turn in plan.turns {
      every rival in turn.rivals { rival < rank and has_place(plan.places, rival) }
    })
    and every rank, turn in plan.turns {
      has_place(plan.places, rank) or is_crowded_out(rooms, plan.ranked, rank, turn.rivals)
    }
}

pub spec fn is_fair(rooms: Rooms, plan: Plan) -> Bool {
  admits_by_support(rooms, plan) and every rank in 0..plan.places.size {
    has_earliest_year(rooms, plan.ranked, plan.places, rank)
  }
}

pub fn draw_up(rooms: Rooms, contenders: [Contender]) -> Plan {
  claim never panics
  claim terminates
  claim is_ranking_of(contenders, result.ranked) and is_fair(rooms, result)

  Plan { ranked, places, turns } = admit_all(rooms, contenders)
  Plan { places: settle_years(rooms, ranked, places), ranked, turns }
}

// Decides who gets in. Their places show that they fit, but aren't yet the years that they'll have.
fn admit_all(rooms: Rooms, contenders: [Contender]) -> Plan {
  claim is_ranking_of(contenders, result.ranked) and admits_by_support(rooms, result)

  ranked = contenders.sorted_by(it => (-Int(it.votes), it.number))
  var places = List<Int?>.filled(ranked.size, none), turns = List<Turn>()
  for rank in 0..ranked.size {
    invariant turns.size == rank and is_arrangement(rooms, ranked, places)
    invariant every later in rank..ranked.size { places[later] is none }

    turns.push(admit(rooms, ranked, edit places, rank))
  }

  Plan { ranked, places, turns }
}

// Best supported first, each subject gets the earliest year that leaves room for the others.
fn settle_years(rooms: Rooms, ranked: [Contender], admitted: [Int?]) -> List<Int?> {
  proved require is_arrangement(rooms, ranked, admitted)
  claim is_arrangement(rooms, ranked, result) and all_stay_in(admitted, result)
  claim every rank in 0..result.size { has_earliest_year(rooms, ranked, result, rank) }

  // Once a subject's year is settled, that's its only tick here, so no later one can move it.
  var tied: List<Contender> = ranked, places: List<Int?> = admitted
  for rank in 0..ranked.size {
    invariant is_arrangement(rooms, tied, places) and all_stay_in(admitted, places)
    invariant is_tied_before(rank, ranked, tied, places)
    invariant every ahead in 0..rank { has_earliest_year(rooms, ranked, places, ahead) }

    proof only_themes_matter(rooms, ranked, tied)
    settle(rooms, edit tied, edit places, rank)
  }

  proof only_themes_matter(rooms, ranked, tied)
  places
}

// Takes the subject out, and admits it again with just its earlier ticks, for as long as that
// works.
fn settle(rooms: Rooms, edit tied: List<Contender>, edit places: List<Int?>, rank: Size) {
  proved require is_arrangement(rooms, tied, places) and rank < places.size
  claim is_arrangement(rooms, tied, places) and all_stay_in(old places, places)
  claim only_narrows(rank, old tied, tied)
  claim if places[rank] is some(year) { tied[rank].years == [year] } else { tied == old tied }
  claim every other: List<Int?> {
    if is_arrangement(rooms, old tied, other) and only_rearranges_from(0, places, other) {
      not is_earlier(other, places, rank)
    }
  }

  while places[rank] is some(year) {
    invariant is_arrangement(rooms, tied, places) and all_stay_in(old places, places)
    invariant only_narrows(rank, old tied, tied)
    invariant every tick in (old tied)[rank].years {
      if places[rank] is some(own) and tick < own { tied[rank].years.has(tick) }
    }

    decreases tied[rank].years.size

    proof only_themes_matter(rooms, old tied, tied)
    tied[rank].years.retain(tick => tick < year)
    proof only_themes_matter(rooms, old tied, tied)
    proof loads_after_move(tied, places, rank, none)
    var trial = copy places
    trial[rank] = none
    _ = admit(rooms, tied, edit trial, rank)
    if trial[rank] is none {
      tied[rank].years = [year]
      proof only_themes_matter(rooms, old tied, tied)
      return
    }

    places = trial
  }
}

// Gives the newcomer a place if any rearrangement has one. It fills the earliest year that it can,
// which usually leaves little to settle.
fn admit(rooms: Rooms, ranked: [Contender], edit places: List<Int?>, newcomer: Size) -> Turn {
  proved require is_arrangement(rooms, ranked, places)
  proved require newcomer < places.size and places[newcomer] is none
  claim is_arrangement(rooms, ranked, places)
  claim same_are_in(old places, places, newcomer)
  claim every rival in result.rivals { has_place(old places, rival) }
  claim has_place(places, newcomer) or is_crowded_out(rooms, ranked, newcomer, result.rivals)

  reach = explore(rooms, ranked, places, newcomer)
  with_room = reach.movers.keys().filter(gate => has_room(rooms, places, gate))
  if with_room.min_by(gate => gate.year) is some(gate) {
    shift_into(gate, reach.movers, ranked, edit places)
    return Turn {}
  }

  spec closed = reach.movers.keys()
  rivals = reach.occupants.sorted()
  proof closed_gates_leave_no_room(rooms, ranked, places, newcomer, closed, rivals)
  Turn { rivals }
}

// Whether some rearrangement of those that have a place would make room for the newcomer.
pub fn can_admit(rooms: Rooms, ranked: [Contender], places: [Int?], newcomer: Size) -> Bool {
  require newcomer < places.size and places.size == ranked.size and places[newcomer] is none

  explore(rooms, ranked, places, newcomer).movers.any((gate, _) => has_room(rooms, places, gate))
}

// ## Gates

// What a subject has to pass to enter a year. If its theme has reached its limit there, the gate
// has that theme, and only another subject of the theme can make way. Otherwise any subject can,
// and a free issue will do too.
pub data Gate { year: Int, theme: Theme? = none }

pub fn gate_into(
  year: Int,
  theme: Theme,
  rooms: Rooms,
  ranked: [Contender],
  places: [Int?],
) -> Gate {
  require places.size <= ranked.size
  claim result.year == year and is_gate_for(theme, result, rooms, ranked, places)

  most = limit_on(rooms, year, theme) else return Gate { year }
  gate = Gate { year, theme }
  if occupants_of(gate, ranked, places).size >= most { gate } else { Gate { year } }
}

pub fn has_room(rooms: Rooms, places: [Int?], gate: Gate) -> Bool {
  gate.theme is none and places.count(it => it == gate.year) < issues_in(rooms, gate.year)
}

// The subjects that could make way at this gate.
pub fn occupants_of(gate: Gate, ranked: [Contender], places: [Int?]) -> List<Size> {
  require places.size <= ranked.size
  claim result.all_distinct(it => it)
  claim every rank in result {
    rank < places.size and stands_at(gate, ranked[rank], places[rank])
  }

  claim every rank, place in places {
    if stands_at(gate, ranked[rank], place) { result.has(rank) }
  }

  claim if gate.theme is some(theme) { result.size == load_of(theme, ranked, places, gate.year) }

  var ranks = List<Size>()
  for rank, place in places {
    invariant if gate.theme is some(theme) {
      ranks.size == load(places_of(theme, ranked, places)[..rank], gate.year)
    }

    if place == gate.year and (gate.theme is none or gate.theme == ranked[rank].theme) {
      ranks.push(rank)
    }
  }

  ranks
}

// The gates at which some room would let the newcomer in, each with the subject that would pass
// it, and all the subjects that could make way at those gates now.
data Reach { movers: Map<Gate, Size> = Map(), occupants: List<Size> = [] }

// The gate at which the search first came to the subjects of this year and theme, if it has. It
// never adds a theme's gate after that of the whole year.
fn first_gate(movers: Map<Gate, Size>, year: Int, theme: Theme) -> Gate {
  if movers.has(Gate { year, theme }) { Gate { year, theme } } else { Gate { year } }
}

// Starts from the newcomer's years, goes on to the other years of the subjects that could make way
// in those, and so on. It goes breadth first, so that as few subjects as possible are moved.
fn explore(rooms: Rooms, ranked: [Contender], places: [Int?], newcomer: Size) -> Reach {
  proved require newcomer < places.size and places.size == ranked.size and places[newcomer] is none
  claim result.is_sound(rooms, ranked, places, newcomer)
  claim leads_back(result.movers, ranked, places)
  claim result.covers(ranked[newcomer])
  claim every rank in result.occupants { result.covers(ranked[rank]) }

  var reach = Reach {}, explored = 0
  reach.add_years_of(newcomer, rooms, ranked, places)
  while explored < reach.occupants.size {
    decreases places.size - explored

    proof pigeonhole_in_range(reach.occupants, it => Int(it), 0, places.size)
    reach.add_years_of(reach.occupants[explored], rooms, ranked, places)
    explored += 1
  }

  reach
}

fn Reach.add_years_of(edit self, mover: Size, rooms: Rooms, ranked: [Contender], places: [Int?]) {
  proved require mover < ranked.size and places.size == ranked.size
  proved require @lists_occupants(ranked, places) and leads_back(@movers, ranked, places)
  proved require if places[mover] is some(year) { @has_reached(year, ranked[mover].theme) }
  claim @lists_occupants(ranked, places) and leads_back(@movers, ranked, places)
  claim (old @occupants).is_prefix_of(@occupants)
  claim @covers(ranked[mover]) and @extends(old self, mover, rooms, ranked, places)

  theme = ranked[mover].theme
  for year in ranked[mover].years {
    if not @has_reached(year, theme) {
      @add_gate(gate_into(year, theme, rooms, ranked, places), mover, ranked, places)
    }
  }
}

// Whether it has come to the subjects of this year and theme.
fn Reach.has_reached(self, year: Int, theme: Theme) -> Bool {
  @movers.has(Gate { year }) or @movers.has(Gate { year, theme })
}

fn Reach.add_gate(edit self, gate: Gate, mover: Size, ranked: [Contender], places: [Int?]) {
  proved require mover < ranked.size and places.size == ranked.size
  proved require @lists_occupants(ranked, places) and leads_back(@movers, ranked, places)
  proved require if places[mover] is some(year) { @has_reached(year, ranked[mover].theme) }
  proved require not @movers.has(gate) and not @movers.has(Gate { year: gate.year })
  claim @lists_occupants(ranked, places) and leads_back(@movers, ranked, places)
  claim (old @occupants).is_prefix_of(@occupants)
  claim every other: Gate {
    @movers.get(other) == if other == gate { some(mover) } else { (old @movers).get(other) }
  }

  found =
    occupants_of(gate, ranked, places).filter(it => not @has_reached(gate.year, ranked[it].theme))
  @occupants.append(found)
  @movers[gate] = mover
}

// Sends a mover through a gate that has room. That makes room at the gate that it left, which is
// used in turn, until the mover is the newcomer.
fn shift_into(
  with_room: Gate,
  movers: Map<Gate, Size>,
  ranked: [Contender],
  edit places: List<Int?>,
) {
  proved require places.size == ranked.size and leads_back(movers, ranked, places)
  proved require every gate, rank in movers {
    rank < places.size and (gate.theme is none or gate.theme == ranked[rank].theme)
  }

  proved require movers.has(with_room) and with_room.theme is none
  claim only_movers_moved(old places, places, movers)
  claim every year: Int {
    load(places, year) == load(old places, year) + Int(year == with_room.year)
  }

  claim every year: Int {
    every theme: Theme {
      load_of(theme, ranked, places, year)
        <= load_of(theme, ranked, old places, year) + Int(may_gain(year, theme, movers, ranked))
    }
  }

  claim any _, rank in movers { not has_place(old places, rank) and has_place(places, rank) }

  var vacant = with_room
  loop {
    invariant movers.has(vacant) and only_movers_moved(old places, places, movers)
    invariant every year: Int {
      load(places, year) + Int(year == vacant.year)
        == load(old places, year) + Int(year == with_room.year)
    }

    invariant every year: Int {
      every theme: Theme {
        load_of(theme, ranked, places, year) + Int(vacant == Gate { year, theme })
          <= load_of(theme, ranked, old places, year) + Int(
            may_gain(year, theme, movers, ranked)
              and position_in(movers, vacant) < position_in(movers, Gate { year })
          )
      }
    }

    invariant every gate, rank in movers {
      if position_in(movers, gate) <= position_in(movers, vacant) {
        places[rank] == (old places)[rank]
      }
    }

    decreases position_in(movers, vacant)

    rank = movers.get(vacant) else panic("every mover comes from a gate that was reached")
    proof loads_after_move(ranked, places, rank, vacant.year)
    from = replace(edit places[rank], vacant.year) else return
    vacant = first_gate(movers, from, ranked[rank].theme)
  }
}
