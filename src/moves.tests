import ./planner { Committee, Room, can_fit, earliest_years }

test "a flexible subject moves aside, and then the newcomer takes its place" {
  rooms = Map.of([2028, 2029], year => (year, Room { issues: 1 }))
  plan = planner.draw_up(rooms, [
    Contender { number: 1, votes: 5, theme: :nature, years: [2028, 2029] },
    Contender { number: 2, votes: 1, theme: :sport, years: [2028] },
  ])

  expect by_turn(rooms, plan)[1]
    == [Move { rank: 0, from: 2028, to: 2029 }, Move { rank: 1, from: none, to: 2028 }]
}

test "each turn gives those so far their earliest years, and the last leads to the plan" (
  drawn: Committee,
) {
  committee = Committee { ..drawn, has_limits: false }
  (plan, rooms) = (committee.plan(), committee.rooms())
  var places = List<Int?>.filled(plan.ranked.size, none), admitted = List<Contender>()
  for rank, turn in by_turn(rooms, plan) {
    for move in turn {
      expect places[move.rank] == move.from
        and places.count(it => it == move.to) < committee.years[move.to].issues
      places[move.rank] = move.to
    }

    if not turn.is_empty() { admitted.push(plan.ranked[rank]) }
    expect places.filter_map(it => it) == earliest_years(rooms, admitted)
  }

  expect places == plan.places
}

test "a subject only goes later for one that it was really in the way of" (drawn: Committee) {
  committee = Committee { ..drawn, has_limits: false }
  (plan, rooms) = (committee.plan(), committee.rooms())
  var places = List<Int?>.filled(plan.ranked.size, none)
  for newcomer, turn in by_turn(rooms, plan) {
    before = copy places
    for move in turn { places[move.rank] = move.to }
    for at, move in turn {
      from = move.from else continue
      if makes_room_for(turn, at) is some(other) {
        expect move.to > from and (other == newcomer or other < move.rank)

        // Given the years of those ahead of it, it could have stayed but for the other.
        staying = staying_in(from, move.rank, plan.ranked, places)
        expect not can_fit(rooms, staying)
        expect can_fit(rooms, staying.filter(it => it.number != plan.ranked[other].number))
      } else {
        expect move.to < from
          and before.count(it => it == move.to) == committee.years[move.to].issues
      }
    }
  }
}

// Those that have a place, with the mover tied to this year, and those ahead of it to their own.
fn staying_in(year: Int, mover: Size, ranked: [Contender], places: [Int?]) -> List<Contender> {
  var subjects = List<Contender>()
  for rank, place in places {
    own = place else continue
    var subject = copy ranked[rank]
    if rank <= mover {
      subject.years = [if rank == mover { year } else { own }]
    }

    subjects.push(subject)
  }

  subjects
}
