// Why a subject is left out, and what it would take to get it in, if nothing else changed.
import ./planner { Contender, Plan, Rooms }
import ./rows { ThemeLimit }

// One of its open ticked years. If its theme hasn't reached a limit there, the year is full.
pub data Obstacle { key year: Int, limit: ThemeLimit? }

pub fn obstacles(rooms: Rooms, plan: Plan, rank: Size) -> List<Obstacle> {
  plan.ranked[rank].years.map(year => Obstacle { year, limit: limit_met(rooms, plan, rank, year) })
}

// The year's limit on this subject's theme, if the plan has reached it.
pub fn limit_met(rooms: Rooms, plan: Plan, rank: Size, year: Int) -> ThemeLimit? {
  require rank < plan.ranked.size and plan.places.size == plan.ranked.size

  spec own = plan.ranked[rank].theme
  claim result
    == if planner.limit_on(rooms, year, own) is some(most)
        and planner.load_of(own, plan.ranked, plan.places, year) >= most {
          some(ThemeLimit { theme: own, most })
        } else {
          none
        }

  gate = planner.gate_into(year, plan.ranked[rank].theme, rooms, plan.ranked, plan.places)
  theme = try gate.theme
  ThemeLimit { theme, most: try planner.limit_on(rooms, year, theme) }
}

// Whether its rivals take every issue of every year that's ticked for them. If not, it takes a
// limit to explain why they leave no room.
pub fn rivals_fill_their_years(rooms: Rooms, plan: Plan, rank: Size) -> Bool {
  rivals = plan.turns[rank].rivals
  ticks = Set.of(rivals.flat_map(rival => copy plan.ranked[rival].years)).into_list()
  ticks.all(year => rivals.count(it => plan.places[it] == year) == planner.issues_in(rooms, year))
}

// It has to pass the last of its rivals, and then takes that one's place.
pub fn votes_needed(plan: Plan, rank: Size) -> Int? {
  (loser, rival) = (plan.ranked[rank], plan.ranked[try plan.turns[rank].rivals.last()])
  wins_a_tie = loser.number < rival.number
  Int(rival.votes) - loser.votes + Int(not wins_a_tie)
}

// The open years in which it would get in with the votes that it has, were one of them ticked.
pub fn years_with_room(rooms: Rooms, plan: Plan, rank: Size) -> List<Int> {
  var trial: List<Contender> = plan.ranked[..=rank], years = List<Int>()
  for year, _ in rooms {
    trial[rank].years = [year]
    if planner.can_admit(rooms, trial, plan.places[..=rank], rank) { years.push(year) }
  }

  years
}
