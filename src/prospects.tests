// Each piece of advice is checked by following it, and drawing up the plan again.
import ./planner { Drawn, Few, drawn_issues, drawn_plan }

fn gets_in(issues: Issues, plan: Plan, changed: Contender) -> Bool {
  others = plan.ranked.filter(it => it.number != changed.number)
  again = planner.draw_up(issues, others + [changed])
  again.places[again.ranked.find(changed) else panic("it was passed in")] is not none
}

test "the votes that it needs are enough, and one fewer isn't" (
  sizes: [Few; 4],
  subjects: List<Drawn>,
) {
  (plan, issues) = (drawn_plan(sizes, subjects), drawn_issues(sizes))
  for rank, loser in plan.ranked {
    if plan.places[rank] is not none { continue }
    if votes_needed(plan, rank) is some(more) {
      expect gets_in(issues, plan, Contender { ..loser, votes: loser.votes + more })
      expect not gets_in(issues, plan, Contender { ..loser, votes: loser.votes + more - 1 })
    } else {
      expect not gets_in(issues, plan, Contender { ..loser, votes: 99 })
    }
  }
}

test "the years with room are just those that would let it in" (
  sizes: [Few; 4],
  subjects: List<Drawn>,
) {
  (plan, issues) = (drawn_plan(sizes, subjects), drawn_issues(sizes))
  for rank, loser in plan.ranked {
    if plan.places[rank] is not none { continue }
    expect years_with_room(issues, plan, rank) == [0, 1, 2, 3].filter(year => {
      gets_in(issues, plan, Contender { ..loser, years: loser.years + [year] })
    })
  }
}
