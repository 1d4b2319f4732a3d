// Carries what's proved of the planner, which knows subjects by rank, over to the saved rows.
part of planning

spec fn are_the_open_years(db: State, issues: Issues) -> Bool {
  every year: Int {
    (issues.get(year) else 0) == room_in(db, year) and issues.has(year) == (room_in(db, year) > 0)
  }
}

// An arrangement by number that had room for the loser would also be one by rank.
proof fn no_room_by_number(db: State, issues: Issues, plan: Plan, loser: Int) {
  require are_the_open_years(db, issues) and are_the_contenders(db, plan.ranked)
  require 0 <= loser < plan.ranked.size and plan.turns.size == plan.ranked.size
  require every rival in plan.turns[loser].rivals { rival < loser }
  require planner.is_crowded_out(issues, plan.ranked, loser, plan.turns[loser].rivals)
  claim leave_no_room(db, rivals_of(plan, loser), plan.ranked[loser].number)

  prove every years: Map<Int, Int> {
    if is_allowed(db, years) and every rival in rivals_of(plan, loser) { years.has(rival) } {
      not years.has(plan.ranked[loser].number)
    }
  } by {
    spec places = plan.ranked.map(it => years.get(it.number))
    prove every year: Int {
      planner.load(places, year) <= years.values().count(it => it == year)
    } by {
      no_fuller_by_rank(plan.ranked, years, year)
    }
  }
}

proof fn no_fuller_by_rank(ranked: [Contender], years: Map<Int, Int>, year: Int) {
  require ranked.all_distinct(it => it.number)
  claim planner.load(ranked.map(it => years.get(it.number)), year)
    <= years.values().count(it => it == year)

  spec here = ranked.filter(it => years.get(it.number) == year)
  spec numbers = years.entry_list().filter(it => it.value == year).map(it => it.key)
  pigeonhole(here, it => it.number, numbers)
}

pub proof fn plan_needs_only_totals(one: State, other: State) {
  require one.has_same_totals(other)
  claim if current_plan(one) returns a and current_plan(other) returns b { identical(a, b) } by {
    prove identical(open_issues(one), open_issues(other))
    prove every (number, subject) in one.subjects.entries() {
      identical(
        as_contender(one, open_issues(one), number, subject),
        as_contender(other, open_issues(one), number, subject),
      )
    }

    prove identical(contenders(one, open_issues(one)), contenders(other, open_issues(one)))
  }
}
