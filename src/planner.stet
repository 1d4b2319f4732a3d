// Decides which subjects get in, and in which years. It works on plain values, and knows nothing of
// the store. A subject is known here by its rank, which is its position in order of support.
part proofs/later_years
part proofs/planner

// How many issues each open year has. Any other year has none.
pub type Issues = Map<Int, Size>

// `number` is the subject's place in the order of proposals.
pub data Contender { number: Int, votes: Size, years: List<Int> }

// What happened when a subject's turn came. If it didn't get in, `rivals` crowded it out.
pub data Turn { rivals: List<Size> = [] }

// Each list is by rank. A subject's place is its year, or none if it's left out.
pub data Plan { ranked: List<Contender>, places: List<Int?>, turns: List<Turn> }

pub fn Plan.puts_in(self, number: Int, year: Int) -> Bool {
  any rank, place in @places { place == year and @ranked[rank].number == number }
}

// The ranks of the subjects that are ticked for this year and left out, best supported first.
pub fn Plan.losers_of(self, year: Int) -> List<Size> {
  proved require @places.size == @ranked.size
  claim every rank: Size {
    result.has(rank)
      == (rank < @places.size and @places[rank] is none and @ranked[rank].years.has(year))
  }

  claim every i in 1..result.size { result[i - 1] < result[i] }

  var ranks = List<Size>()
  for rank, place in @places {
    if place is none and @ranked[rank].years.has(year) { ranks.push(rank) }
  }

  ranks
}

spec fn is_ahead(a: Contender, b: Contender) -> Bool {
  a.votes > b.votes or (a.votes == b.votes and a.number <= b.number)
}

// Each subject that has a place is in a year that's ticked for it, and no year is overfull.
pub spec fn is_arrangement(issues: Issues, ranked: [Contender], places: [Int?]) -> Bool {
  places.size == ranked.size
    and every rank, place in places {
      if place is some(year) { ranked[rank].years.has(year) }
    }
    and every year: Int { load(places, year) <= (issues.get(year) else 0) }
}

// No arrangement at all has a place for the loser and for each of its rivals.
pub spec fn is_crowded_out(
  issues: Issues,
  ranked: [Contender],
  loser: Int,
  rivals: [Size],
) -> Bool {
  every other: List<Int?> {
    if is_arrangement(issues, ranked, other) and every rival in rivals { has_place(other, rival) } {
      not has_place(other, loser)
    }
  }
}

pub spec fn load(places: [Int?], year: Int) -> Int { places.count(it => it == year) }
pub spec fn has_place(places: [Int?], rank: Int) -> Bool { places.get(rank) is some(some(_)) }

// Those that have a place all have one in `other` too, and the same one if they're ahead of `rank`.
pub spec fn only_rearranges_from(rank: Int, places: [Int?], other: [Int?]) -> Bool {
  other.size == places.size and every i, place in places {
    if place is not none { other[i] is not none and (i >= rank or other[i] == place) }
  }
}

// Rearranging only less-supported subjects, with all of them staying in, gives it no earlier year.
pub spec fn has_earliest_year(
  issues: Issues,
  ranked: [Contender],
  places: [Int?],
  rank: Int,
) -> Bool {
  every other: List<Int?> {
    if is_arrangement(issues, ranked, other) and only_rearranges_from(rank, places, other) {
      not is_earlier(other, places, rank)
    }
  }
}

pub spec fn is_earlier(other: [Int?], places: [Int?], rank: Int) -> Bool {
  other.get(rank) is some(some(offered)) and places.get(rank) is some(some(year)) and offered < year
}

spec fn is_ranking_of(contenders: [Contender], ranked: [Contender]) -> Bool {
  is_permutation(ranked, contenders) and every i, a in ranked {
    every j, b in ranked {
      if i < j { is_ahead(a, b) }
    }
  }
}

// A subject is only left out if it can't fit beside better-supported ones that did get in.
spec fn admits_by_support(issues: Issues, plan: Plan) -> Bool {
  is_arrangement(issues, plan.ranked, plan.places)
    and plan.turns.size == plan.ranked.size
    and (every rank, turn in plan.turns {
      every rival in turn.rivals { rival < rank and has_place(plan.places, rival) }
    })
    and every rank, turn in plan.turns {
      has_place(plan.places, rank) or is_crowded_out(issues, plan.ranked, rank, turn.rivals)
    }
}

pub spec fn is_fair(issues: Issues, plan: Plan) -> Bool {
  admits_by_support(issues, plan) and every rank in 0..plan.places.size {
    has_earliest_year(issues, plan.ranked, plan.places, rank)
  }
}

pub fn draw_up(issues: Issues, contenders: [Contender]) -> Plan {
  claim never panics
  claim terminates
  claim is_ranking_of(contenders, result.ranked) and is_fair(issues, result)

  Plan { ranked, places, turns } = admit_all(issues, contenders)
  Plan { places: settle_years(issues, ranked, places), ranked, turns }
}

// Decides who gets in. Their places show that they fit, but aren't yet the years that they'll have.
pub fn admit_all(issues: Issues, contenders: [Contender]) -> Plan {
  claim is_ranking_of(contenders, result.ranked) and admits_by_support(issues, result)

  ranked = contenders.sorted_by(it => (-Int(it.votes), it.number))
  var places = List<Int?>.filled(ranked.size, none), turns = List<Turn>()
  for rank in 0..ranked.size {
    invariant turns.size == rank and is_arrangement(issues, ranked, places)
    invariant every later in rank..ranked.size { places[later] is none }

    turns.push(admit(issues, ranked, edit places, rank))
  }

  Plan { ranked, places, turns }
}

// Best supported first, each subject gets the earliest year that leaves room for the others.
fn settle_years(issues: Issues, ranked: [Contender], admitted: [Int?]) -> List<Int?> {
  proved require is_arrangement(issues, ranked, admitted)
  claim is_arrangement(issues, ranked, result) and all_stay_in(admitted, result)
  claim every rank in 0..result.size { has_earliest_year(issues, ranked, result, rank) }

  // Once a subject's year is settled, that's its only tick here, so no later one can move it.
  var tied: List<Contender> = ranked, places: List<Int?> = admitted
  for rank in 0..ranked.size {
    invariant is_arrangement(issues, tied, places) and all_stay_in(admitted, places)
    invariant is_tied_before(rank, ranked, tied, places)
    invariant every ahead in 0..rank { has_earliest_year(issues, ranked, places, ahead) }

    settle(issues, edit tied, edit places, rank)
  }

  places
}

// Takes the subject out, and admits it again with just its earlier ticks, for as long as that
// works.
fn settle(issues: Issues, edit tied: List<Contender>, edit places: List<Int?>, rank: Size) {
  proved require is_arrangement(issues, tied, places) and rank < places.size
  claim is_arrangement(issues, tied, places) and all_stay_in(old places, places)
  claim only_narrows(rank, old tied, tied)
  claim if places[rank] is some(year) { tied[rank].years == [year] } else { tied == old tied }
  claim every other: List<Int?> {
    if is_arrangement(issues, old tied, other) and only_rearranges_from(0, places, other) {
      not is_earlier(other, places, rank)
    }
  }

  while places[rank] is some(year) {
    invariant is_arrangement(issues, tied, places) and all_stay_in(old places, places)
    invariant only_narrows(rank, old tied, tied)
    invariant every tick in (old tied)[rank].years {
      if places[rank] is some(own) and tick < own { tied[rank].years.has(tick) }
    }

    decreases tied[rank].years.size

    tied[rank].years.retain(tick => tick < year)
    var trial = copy places
    trial[rank] = none
    _ = admit(issues, tied, edit trial, rank)
    if trial[rank] is none {
      tied[rank].years = [year]
      return
    }

    places = trial
  }
}

// Gives the newcomer a place if any rearrangement has one. It fills the earliest year that it can,
// which usually leaves little to settle.
fn admit(issues: Issues, ranked: [Contender], edit places: List<Int?>, newcomer: Size) -> Turn {
  proved require is_arrangement(issues, ranked, places)
  proved require newcomer < places.size and places[newcomer] is none
  claim is_arrangement(issues, ranked, places)
  claim same_are_in(old places, places, newcomer)
  claim every rival in result.rivals { has_place(old places, rival) }
  claim has_place(places, newcomer) or is_crowded_out(issues, ranked, newcomer, result.rivals)

  reach = explore(ranked, places, newcomer)
  with_room =
    reach.movers.keys().filter(year => places.count(it => it == year) < issues_in(issues, year))
  if with_room.min() is some(year) {
    shift_into(year, reach.movers, edit places)
    return Turn {}
  }

  spec full_years = reach.movers.keys()
  rivals = reach.occupants.sorted()
  proof full_years_leave_no_room(issues, ranked, places, newcomer, full_years, rivals)
  Turn { rivals }
}

pub fn issues_in(issues: Issues, year: Int) -> Size { issues.get(year) else 0 }

// The years in which a free issue would let the newcomer in, each with the subject that would move
// there, and all the subjects that are in those years now.
data Reach { movers: Map<Int, Size> = Map(), occupants: List<Size> = [] }

// Starts from the newcomer's years, goes on to the other years of the subjects in those, and so on.
// It goes breadth first, so that as few subjects as possible are moved.
fn explore(ranked: [Contender], places: [Int?], newcomer: Size) -> Reach {
  proved require newcomer < places.size and places.size == ranked.size and places[newcomer] is none
  claim result.is_sound(ranked, places, newcomer)
  claim leads_back(result.movers, places)
  claim result.covers(ranked[newcomer])
  claim every rank in result.occupants { result.covers(ranked[rank]) }

  var reach = Reach {}, explored = 0
  reach.add_years_of(newcomer, ranked, places)
  while explored < reach.occupants.size {
    decreases places.size - explored

    proof pigeonhole_in_range(reach.occupants, it => Int(it), 0, places.size)
    reach.add_years_of(reach.occupants[explored], ranked, places)
    explored += 1
  }

  reach
}

fn Reach.add_years_of(edit self, mover: Size, ranked: [Contender], places: [Int?]) {
  proved require mover < ranked.size and @lists_occupants(places)
  proved require @occupants.all_distinct(it => it) and leads_back(@movers, places)
  proved require if places.get(mover) is some(some(year)) { @movers.has(year) }
  claim @occupants.all_distinct(it => it) and leads_back(@movers, places)
  claim @lists_occupants(places) and (old @occupants).is_prefix_of(@occupants)
  claim @covers(ranked[mover]) and @extends(old self, mover, ranked[mover])

  for year in ranked[mover].years {
    if @movers.has(year) { continue }
    @movers[year] = mover
    @occupants.append(occupants_of(year, places))
  }
}

pub fn occupants_of(year: Int, places: [Int?]) -> List<Size> {
  claim result.all_distinct(it => it)
  claim every rank in result { rank < places.size and places[rank] == year }
  claim every rank, place in places {
    if place == year { result.has(rank) }
  }

  var ranks = List<Size>()
  for rank, place in places {
    if place == year { ranks.push(rank) }
  }

  ranks
}

// Fills a year that has room. That frees an issue in the year that the mover left, which is filled
// in turn, until the mover is the newcomer.
fn shift_into(with_room: Int, movers: Map<Int, Size>, edit places: List<Int?>) {
  proved require every _, rank in movers { rank < places.size }
  proved require movers.has(with_room) and leads_back(movers, places)
  claim only_movers_moved(old places, places, movers)
  claim every year: Int {
    load(places, year) == load(old places, year) + Int(year == with_room)
  }

  claim any _, rank in movers { not has_place(old places, rank) and has_place(places, rank) }

  var vacant = with_room
  loop {
    invariant every year: Int {
      load(places, year) + Int(year == vacant) == load(old places, year) + Int(year == with_room)
    }

    invariant every year, rank in movers {
      if position_in(movers, year) <= position_in(movers, vacant) {
        places[rank] == (old places)[rank]
      }
    }

    decreases position_in(movers, vacant)

    rank = movers.get(vacant) else panic("every mover comes from a year that was reached")
    vacant = replace(edit places[rank], vacant) else return
  }
}
