import ./planner { Drawn, Few, drawn_issues, drawn_plan, earliest_years }

test "a flexible subject moves aside, and then the newcomer takes its place" {
  issues = Map.of([2028, 2029], year => (year, Size(1)))
  plan = planner.draw_up(issues, [
    Contender { number: 1, votes: 5, years: [2028, 2029] },
    Contender { number: 2, votes: 1, years: [2028] },
  ])

  expect by_turn(issues, plan)[1]
    == [Move { rank: 0, from: 2028, to: 2029 }, Move { rank: 1, from: none, to: 2028 }]
}

test "each turn gives those so far their earliest years, and the last leads to the plan" (
  sizes: [Few; 4],
  subjects: [Drawn; 8],
) {
  plan = drawn_plan(sizes, subjects)
  var places = List<Int?>.filled(plan.ranked.size, none), admitted = List<Contender>()
  for rank, turn in by_turn(drawn_issues(sizes), plan) {
    for move in turn {
      expect places[move.rank] == move.from and places.count(it => it == move.to) < sizes[move.to]
      places[move.rank] = move.to
    }

    if not turn.is_empty() { admitted.push(plan.ranked[rank]) }
    expect places.filter_map(it => it) == earliest_years(sizes.map(it => Int(it)), admitted)
  }

  expect places == plan.places
}
