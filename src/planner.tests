// The planner is tried on plans that were worked out by hand, and compared with model.tests.
import ./model { Committee, can_fit, earliest_years, themed_plan }

fn plan_for(issues: [(Int, Size)], subjects: [(Size, List<Int>)]) -> Plan {
  rooms = Map.of(issues, it => (it.0, Room { issues: it.1 }))
  themed_plan(rooms, subjects.map(it => (it.0, Theme.history, copy it.1)))
}

// Three years from 2028 on, with these issues. Nature is limited to 1 in the first.
fn with_one_for_nature(issues: [Size]) -> Rooms {
  var rooms = Map.of([0, 1, 2], i => (2028 + i, Room { issues: issues[i] }))
  rooms[2028] = Room { issues: issues[0], limits: Map.of([Theme.nature], it => (it, Limit(1))) }
  rooms
}

test "a flexible subject moves aside for an anniversary" {
  plan = plan_for([(2028, 1), (2029, 1)], [(5, [2028, 2029]), (1, [2028])])
  expect plan.places == [some(2029), some(2028)]
}

test "a tie goes to the earlier proposal, and more votes beat both" {
  plan = plan_for([(2028, 2)], [(1, [2028]), (1, [2028]), (2, [2028])])
  expect plan.ranked.map(it => it.number) == [3, 1, 2]
  expect plan.places == [some(2028), some(2028), none]
}

test "a subject is crowded out by those that keep its rivals from moving, and by no others" {
  plan = plan_for(
    [(2028, 1), (2029, 1), (2030, 1)],
    [(9, [2030]), (8, [2028, 2029]), (7, [2029]), (6, [2028])],
  )
  expect plan.places == [some(2030), some(2028), some(2029), none]
  expect plan.turns[3].rivals == [1, 2]
}

test "years that aren't open have no room" {
  expect plan_for([], []).places.is_empty()
  expect plan_for([(2028, 3)], [(1, [2027]), (1, []), (0, [9999, 2028, 2028])]).places
    == [none, none, some(2028)]
}

test "a favorite moves aside for another of its theme, even if that moves other themes too" {
  plan = themed_plan(with_one_for_nature([2, 1, 1]), [
    (3, :nature, [2028, 2029]),
    (2, :sport, [2028, 2030]),
    (1, :transport, [2028, 2029]),
    (0, :nature, [2028]),
  ])

  expect plan.places == [some(2029), some(2030), some(2028), some(2028)]
}

test "an issue goes unused before a limit is broken, and sharing a year isn't blamed" {
  plan = themed_plan(with_one_for_nature([3, 1, 1]), [
    (3, :sport, [2028]),
    (2, :nature, [2028]),
    (1, :nature, [2028]),
  ])
  expect plan.places == [some(2028), some(2028), none] and plan.turns[2].rivals == [1]
}

// ## Against the model

test "it admits just those that fit beside better ones, and blames just those in the way" (
  committee: Committee,
) {
  (plan, rooms) = (committee.plan(), committee.rooms())
  var admitted = List<Contender>(), ranks = List<Size>()
  for rank, subject in plan.ranked {
    expect (plan.places[rank] is not none) == can_fit(rooms, admitted + [subject])
    if plan.places[rank] is not none {
      admitted.push(subject)
      ranks.push(rank)
    } else {
      in_the_way = ranks.filter(other => {
        can_fit(rooms, admitted.filter(it => it != plan.ranked[other]) + [subject])
      })

      expect plan.turns[rank].rivals == in_the_way
    }
  }
}

test "each subject that gets in has the earliest year that its support earns" (
  committee: Committee,
) {
  plan = committee.plan()
  var admitted = List<Contender>()
  for rank, place in plan.places {
    if place is not none { admitted.push(plan.ranked[rank]) }
  }

  expect plan.places.filter_map(it => it) == earliest_years(committee.rooms(), admitted)
}

test "closing a year with its subjects leaves the later years as they were" (committee: Committee) {
  plan = committee.plan()
  var others = List<Contender>(), places = List<Int?>(), later = committee.rooms()
  for rank, place in plan.places {
    if place == 0 { continue }
    others.push(plan.ranked[rank])
    places.push(place)
  }

  _ = later.swap_remove(0)
  expect draw_up(later, others).places == places
}
