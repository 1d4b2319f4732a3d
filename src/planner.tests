// The planner is compared with a slow model that tries every arrangement, and shares no code with
// it.

// Numbers the subjects in the order that they're given.
fn plan_for(issues: [(Int, Size)], subjects: [(Size, List<Int>)]) -> Plan {
  var contenders = List<Contender>()
  for i, (votes, years) in subjects { contenders.push(Contender { number: i + 1, votes, years }) }
  draw_up(Map.of(issues, it => it), contenders)
}

test "a flexible subject moves aside for an anniversary" {
  plan = plan_for([(2028, 1), (2029, 1)], [(5, [2028, 2029]), (1, [2028])])
  expect plan.places == [some(2029), some(2028)]
}

test "a tie goes to the earlier proposal, and more votes beat both" {
  plan = plan_for([(2028, 2)], [(1, [2028]), (1, [2028]), (2, [2028])])
  expect plan.ranked.map(it => it.number) == [3, 1, 2]
  expect plan.places == [some(2028), some(2028), none]
}

test "a subject is crowded out by those that keep its rivals from moving, and by no others" {
  plan = plan_for(
    [(2028, 1), (2029, 1), (2030, 1)],
    [(9, [2030]), (8, [2028, 2029]), (7, [2029]), (6, [2028])],
  )
  expect plan.places == [some(2030), some(2028), some(2029), none]
  expect plan.turns[3].rivals == [1, 2]
}

test "years that aren't open have no room" {
  expect plan_for([], []).places.is_empty()
  expect plan_for([(2028, 3)], [(1, [2027]), (1, []), (0, [9999, 2028, 2028])]).places
    == [none, none, some(2028)]
}

// ## The model

pub type Few = Size where it <= 2
pub data Drawn { votes: Few, ticks: [Bool; 4] }

// The years are 0 to 3.
pub fn drawn_issues(sizes: [Few; 4]) -> Issues {
  Map.of([0, 1, 2, 3], year => (year, Size(sizes[year])))
}

pub fn drawn_plan(sizes: [Few; 4], subjects: [Drawn]) -> Plan {
  years = [0, 1, 2, 3]
  plan_for(
    years.map(year => (year, Size(sizes[year]))),
    subjects[..min(subjects.size, 8)].map(
      it => (Size(it.votes), years.filter(year => it.ticks[year]))
    ),
  )
}

// Returns the room that's left in each year, for every way of fitting all of these subjects in.
fn leftovers(room: List<Int>, subjects: [Contender]) -> List<List<Int>> {
  first = subjects.first() else return [room]
  first.years.filter(year => room[year] > 0).flat_map(year => {
    var less = copy room
    less[year] -= 1
    leftovers(less, subjects[1..])
  })
}

pub fn can_fit(room: List<Int>, subjects: [Contender]) -> Bool {
  not leftovers(room, subjects).is_empty()
}

test "it admits just those that fit beside better ones, and blames just those in the way" (
  sizes: [Few; 4],
  subjects: List<Drawn>,
) {
  (plan, room) = (drawn_plan(sizes, subjects), sizes.map(it => Int(it)))
  var admitted = List<Contender>(), ranks = List<Size>()
  for rank, subject in plan.ranked {
    expect (plan.places[rank] is not none) == can_fit(room, admitted + [subject])
    if plan.places[rank] is not none {
      admitted.push(subject)
      ranks.push(rank)
    } else {
      in_the_way = ranks.filter(other => {
        can_fit(room, admitted.filter(it => it != plan.ranked[other]) + [subject])
      })

      expect plan.turns[rank].rivals == in_the_way
    }
  }
}

// Each has the earliest of its years that leaves room for the rest, given the years of those ahead.
pub fn earliest_years(room: List<Int>, admitted: [Contender]) -> List<Int> {
  var left = copy room, years = List<Int>()
  for i, subject in admitted {
    possible = subject.years.filter(year => {
      can_fit(left, [Contender { ..subject, years: [year] }] + admitted[i + 1..])
    })

    year = possible.min() else panic("they all got in")
    left[year] -= 1
    years.push(year)
  }

  years
}

test "each subject that gets in has the earliest year that its support earns" (
  sizes: [Few; 4],
  subjects: [Drawn; 8],
) {
  plan = drawn_plan(sizes, subjects)
  var admitted = List<Contender>()
  for rank, place in plan.places {
    if place is not none { admitted.push(plan.ranked[rank]) }
  }

  expect plan.places.filter_map(it => it) == earliest_years(sizes.map(it => Int(it)), admitted)
}

test "closing a year with its subjects leaves the later years as they were" (
  sizes: [Few; 4],
  subjects: List<Drawn>,
) {
  plan = drawn_plan(sizes, subjects)
  var others = List<Contender>(), places = List<Int?>()
  for rank, place in plan.places {
    if place == 0 { continue }
    others.push(plan.ranked[rank])
    places.push(place)
  }

  later = draw_up(Map.of([1, 2, 3], year => (year, Size(sizes[year]))), others)
  expect later.places == places
}
