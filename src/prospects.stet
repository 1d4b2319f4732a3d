// What it would take for a subject that's left out to get in, if nothing else changed.
import ./planner { Contender, Plan, Rooms }

// It has to pass the last of its rivals, and then takes that one's place.
pub fn votes_needed(plan: Plan, rank: Size) -> Int? {
  (loser, rival) = (plan.ranked[rank], plan.ranked[try plan.turns[rank].rivals.last()])
  wins_a_tie = loser.number < rival.number
  Int(rival.votes) - loser.votes + Int(not wins_a_tie)
}

// The open years in which it would get in with the votes that it has, were one of them ticked.
pub fn years_with_room(rooms: Rooms, plan: Plan, rank: Size) -> List<Int> {
  var trial = List<Contender>()
  for other in 0..=rank {
    if other == rank or plan.places[other] is not none { trial.push(plan.ranked[other]) }
  }

  var years = List<Int>()
  last = trial.size - 1
  for year, _ in rooms {
    trial[last].years = [year]
    if planner.admit_all(rooms, trial).places[last] is not none { years.push(year) }
  }

  years
}
