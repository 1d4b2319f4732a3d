// Each piece of advice is checked by following it, and drawing up the plan again.
import ./model { Committee }
import ./planner

fn gets_in(rooms: Rooms, plan: Plan, changed: Contender) -> Bool {
  others = plan.ranked.filter(it => it.number != changed.number)
  again = planner.draw_up(rooms, others + [changed])
  again.places[again.ranked.find(changed) else panic("it was passed in")] is not none
}

test "the votes that it needs are enough, and one fewer isn't" (committee: Committee) {
  (plan, rooms) = (committee.plan(), committee.rooms())
  for rank, loser in plan.ranked {
    if plan.places[rank] is not none { continue }
    if votes_needed(plan, rank) is some(more) {
      expect gets_in(rooms, plan, Contender { ..loser, votes: loser.votes + more })
      expect not gets_in(rooms, plan, Contender { ..loser, votes: loser.votes + more - 1 })
    } else {
      expect not gets_in(rooms, plan, Contender { ..loser, votes: 99 })
    }
  }
}

test "the years with room are just those that would let it in" (committee: Committee) {
  (plan, rooms) = (committee.plan(), committee.rooms())
  for rank, loser in plan.ranked {
    if plan.places[rank] is not none { continue }
    expect years_with_room(rooms, plan, rank) == [0, 1, 2, 3].filter(year => {
      gets_in(rooms, plan, Contender { ..loser, years: loser.years + [year] })
    })
  }
}

test "each of its years has reached the limit that's named, or else is full" (
  committee: Committee,
) {
  (plan, rooms) = (committee.plan(), committee.rooms())
  for rank, loser in plan.ranked {
    if plan.places[rank] is not none { continue }
    found = obstacles(rooms, plan, rank)
    expect found.map(it => it.year) == loser.years
    expect committee.has_limits or rivals_fill_their_years(rooms, plan, rank)
    for obstacle in found {
      room = rooms.get(obstacle.year) else panic("it's open")
      there = plan.ranked.filter(it => plan.puts_in(it.number, obstacle.year))
      if room.limits.get(loser.theme) is some(most)
          and there.count(it => it.theme == loser.theme) == most {
        expect obstacle.limit == ThemeLimit { theme: loser.theme, most }
      } else {
        expect obstacle.limit is none and there.size == room.issues
      }
    }
  }
}
