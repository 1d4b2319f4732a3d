import random
import ./model { Committee, can_fit, earliest_years }
import ./planner { Room }

test "a flexible subject moves aside, and then the newcomer takes its place" {
  rooms = Map.of([2028, 2029], year => (year, Room { issues: 1 }))
  plan = planner.draw_up(rooms, [
    Contender { number: 1, votes: 5, theme: :nature, years: [2028, 2029] },
    Contender { number: 2, votes: 1, theme: :sport, years: [2028] },
  ])

  expect hops_by_turn(rooms, plan)[1]
    == [Hop { rank: 0, from: 2028, to: 2029 }, Hop { rank: 1, from: none, to: 2028 }]
}

test "each turn gives those so far their earliest years, and the last leads to the plan" (
  committee: Committee,
) {
  (plan, rooms) = (committee.plan(), committee.rooms())
  var places = List<Int?>.filled(plan.ranked.size, none), admitted = List<Contender>()
  for rank, turn in hops_by_turn(rooms, plan) {
    for hop in turn {
      expect places[hop.rank] == hop.from
      expect has_room_in(hop.to, plan.ranked[hop.rank].theme, rooms, plan.ranked, places)
      places[hop.rank] = hop.to
    }

    if not turn.is_empty() { admitted.push(plan.ranked[rank]) }
    expect places.filter_map(it => it) == earliest_years(rooms, admitted)
  }

  expect places == plan.places
}

test "a subject only goes later for one that it was really in the way of" (committee: Committee) {
  (plan, rooms) = (committee.plan(), committee.rooms())
  var places = List<Int?>.filled(plan.ranked.size, none)
  for newcomer, turn in hops_by_turn(rooms, plan) {
    before = copy places
    for hop in turn { places[hop.rank] = hop.to }
    for at, hop in turn {
      from = hop.from else continue
      if makes_room_for(turn, at) is some(other) {
        expect hop.to > from and (other == newcomer or other < hop.rank)

        // Given the years of those ahead of it, it could have stayed but for the other.
        staying = staying_in(from, hop.rank, plan.ranked, places)
        expect not can_fit(rooms, staying)
        expect can_fit(rooms, staying.filter(it => it.number != plan.ranked[other].number))
      } else {
        expect hop.to < from
        expect not has_room_in(hop.to, plan.ranked[hop.rank].theme, rooms, plan.ranked, before)
      }
    }
  }
}

test "a move names a limit just when another of its theme couldn't otherwise come in" (
  committee: Committee,
) {
  (plan, rooms) = (committee.plan(), committee.rooms())
  var places = List<Int?>.filled(plan.ranked.size, none)
  for turn in hops_by_turn(rooms, plan) {
    for at, hop in turn {
      var forced_by: ThemeLimit? = none
      if hop.from is some(from) and rooms.get(from) is some(room) {
        theme = plan.ranked[hop.rank].theme
        expect turn[at + 1].to == from
        if plan.ranked[turn[at + 1].rank].theme == theme
            and room.limits.get(theme) is some(most)
            and themes_in(from, plan.ranked, places).count(it => it == theme) == most
            and most < room.issues {
          forced_by = ThemeLimit { theme, most }
        }
      }

      expect hop.limit == forced_by
    }

    for hop in turn { places[hop.rank] = hop.to }
  }
}

fn themes_in(year: Int, ranked: [Contender], places: [Int?]) -> List<Theme> {
  var themes = List<Theme>()
  for rank, place in places {
    if place == year { themes.push(ranked[rank].theme) }
  }

  themes
}

fn has_room_in(year: Int, theme: Theme, rooms: Rooms, ranked: [Contender], places: [Int?]) -> Bool {
  another = Contender { number: 0, votes: 0, theme, years: [year] }
  can_fit(rooms, [another], taken: themes_in(year, ranked, places).map(it => (year, it)))
}

// Those that have a place, with the mover tied to this year, and those ahead of it to their own.
fn staying_in(year: Int, mover: Size, ranked: [Contender], places: [Int?]) -> List<Contender> {
  var subjects = List<Contender>()
  for rank, place in places {
    own = place else continue
    var subject = copy ranked[rank]
    if rank <= mover {
      subject.years = [if rank == mover { year } else { own }]
    }

    subjects.push(subject)
  }

  subjects
}

// Generated committees lean toward empty years, so their chains are short. These are crowded.
test "the moves lead to the plan in larger committees" {
  for seed in 0..200 {
    var draw = random.new(u64(seed)), rooms = Rooms(), contenders = List<Contender>()
    for year in 0..8 {
      var room = Room { issues: 2 + draw.below(3) }
      for theme in Theme.all[..3] {
        if draw.below(3) > 0 { room.limits[theme] = 1 + draw.below(2) }
      }

      rooms[year] = room
    }

    for number in 0..30 {
      years = rooms.keys().filter(_ => draw.below(3) == 0)
      contenders.push(Contender { number, votes: 0, theme: Theme.all[draw.below(3)], years })
    }

    plan = planner.draw_up(rooms, contenders)
    var places = List<Int?>.filled(contenders.size, none)
    for rank, turn in hops_by_turn(rooms, plan) {
      for hop in turn {
        expect has_room_in(hop.to, contenders[hop.rank].theme, rooms, contenders, places)
        places[hop.rank] = hop.to
      }

      expect places[..=rank] == planner.draw_up(rooms, contenders[..=rank]).places
    }
  }
}
