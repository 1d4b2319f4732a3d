// Retraces a plan one turn at a time, for the screens that explain it. After each turn, the
// subjects so far have the years that the planner would give them if there were no others. So
// nobody moves unless none of the newcomer's years has room for it, and then one chain of moves
// makes some.
//
// Drawing up the plan again for each turn would show the same, but takes far too long.
import ./planner { Contender, Gate, Plan, Rooms }
import ./rows { Theme, ThemeLimit }

// A subject taking a year. `from` is none for the one that's being admitted. A move to a later year
// makes room for another. It has a `limit` if that's what forced it out of `from`, as another of
// its theme came in.
pub data Move { number: Int, from: Int?, to: Int, makes_room_for: Int?, limit: ThemeLimit? }

// One subject's turn: the moves that make room, and then its own. It has none if it was left out.
pub data Step { number: Int, moves: List<Move> }

pub fn steps_of(plan: Plan, rooms: Rooms) -> List<Step> {
  turns = hops_by_turn(rooms, plan)
  List.filled_by(turns.size, rank => Step {
    number: plan.ranked[rank].number,
    moves: List.filled_by(turns[rank].size, at => move_for(plan, turns[rank], at)),
  })
}

fn move_for(plan: Plan, turn: [Hop], at: Size) -> Move {
  Move {
    number: plan.ranked[turn[at].rank].number,
    from: turn[at].from,
    to: turn[at].to,
    makes_room_for: makes_room_for(turn, at).map(rank => plan.ranked[rank].number),
    limit: turn[at].limit,
  }
}

// ## The search

// An edge that the search may take. Like the planner, it knows a subject by its rank. Only those in
// a turn's best chain become moves.
data Hop { rank: Size, from: Int?, to: Int, limit: ThemeLimit? = none }

// Gives each turn's best chain, by rank, with the newcomer's own hop last.
fn hops_by_turn(rooms: Rooms, plan: Plan) -> List<List<Hop>> {
  var places = List<Int?>.filled(plan.places.size, none), turns = List<List<Hop>>()
  for rank, place in plan.places {
    chain = if place is none {
      Chain()
    } else {
      best_chain(rooms, plan.ranked, places[..rank], rank)
    }

    for hop in chain { places[hop.rank] = hop.to }
    turns.push(chain.reversed())
  }

  if places != plan.places { panic("the moves end at the plan's years") }
  turns
}

// Whom the turn's hop at this position makes room for, if it's to a later year. That's the nearest
// better-supported subject that the room is passed along to, or else the newcomer. Any other hop
// takes a place that's free, or has just been left.
fn makes_room_for(turn: [Hop], at: Size) -> Size? {
  if turn[at].from is none or turn[at].is_earlier() { return none }
  turn[at..].first_where(hop => hop.rank < turn[at].rank or hop.from is none)?.rank
}

// The newcomer's hop, then that of the subject whose place it takes, and so on.
type Chain = List<Hop>

// This is Bellman and Ford's search for a shortest path, over the gates. It ends, since those so
// far already have their best years, so going round in a circle only makes a chain worse.
fn best_chain(rooms: Rooms, ranked: [Contender], places: [Int?], newcomer: Size) -> Chain {
  gates = gates_of(rooms, ranked, places)
  with_room =
    rooms.keys().map(year => Gate { year }).filter(it => planner.has_room(rooms, places, it))
  entries = ranked[newcomer].years.map(year => gate_at(gates, year, ranked[newcomer].theme))
  if entries.filter(gate => with_room.has(gate)).min_by(gate => gate.year) is some(gate) {
    return [Hop { rank: newcomer, from: none, to: gate.year }]
  }

  var best = Map<Gate, Way>(), to_extend = Deque<Gate>()
  for gate in entries {
    hop = Hop { rank: newcomer, from: none, to: gate.year }
    best[gate] = Way { chain: [hop], cost: [hop.cost()] }
    to_extend.push_back(gate)
  }

  while to_extend.pop_front() is some(gate) {
    so_far = copy (best.get(gate) else panic("it has been reached"))

    // Whoever could make way at a theme's gate could do so at its year's, if that's a cheaper way.
    if best.get(Gate { year: gate.year }) is some(whole) and whole.cost < so_far.cost { continue }
    for next, hop in best_hops_from(gate, gates, rooms, ranked, places) {
      // A chain can pass both a theme's gate and its year's, but it moves no subject twice.
      if so_far.chain.any(it => it.rank == hop.rank) { continue }
      at = so_far.chain.count(it => it.rank < hop.rank)
      if best.get(next) is some(other) and not so_far.beats_with(hop, at, other) { continue }
      best[next] = Way {
        chain: so_far.chain + [hop],
        cost: so_far.cost[..at] + [hop.cost()] + so_far.cost[at..],
      }

      if not with_room.has(next) and not to_extend.has(next) { to_extend.push_back(next) }
    }
  }

  with_room.filter_map(gate => copy best.get(gate)).min_by(way => copy way.cost)?.chain
    else panic("the planner found room for it")
}

// The gates of the themes that have reached their limits.
fn gates_of(rooms: Rooms, ranked: [Contender], places: [Int?]) -> Set<Gate> {
  var gates = Set<Gate>()
  for year, room in rooms {
    for theme, _ in room.limits {
      gates.add(planner.gate_into(year, theme, rooms, ranked, places))
    }
  }

  gates
}

fn gate_at(gates: Set<Gate>, year: Int, theme: Theme) -> Gate {
  if gates.has(Gate { year, theme }) { Gate { year, theme } } else { Gate { year } }
}

// By the gate that it goes to. The best supported has first claim on an earlier year, and the least
// supported is the one to go later.
fn best_hops_from(
  gate: Gate,
  gates: Set<Gate>,
  rooms: Rooms,
  ranked: [Contender],
  places: [Int?],
) -> Map<Gate, Hop> {
  (from, limit) = (gate.year, limit_at(gate, rooms))
  var hops = Map<Gate, Hop>()
  for rank in planner.occupants_of(gate, ranked, places) {
    for to in ranked[rank].years {
      next = gate_at(gates, to, ranked[rank].theme)
      if to > from or (to < from and not hops.has(next)) {
        hops[next] = Hop { rank, from, to, limit }
      }
    }
  }

  hops
}

// A limit that's as large as the year's issues forces nothing, so it isn't given as a reason.
fn limit_at(gate: Gate, rooms: Rooms) -> ThemeLimit? {
  theme = try gate.theme
  most = try planner.limit_on(rooms, gate.year, theme)
  if most < planner.issues_in(rooms, gate.year) { ThemeLimit { theme, most } } else { none }
}

// A chain, with the costs of its hops in order of rank. Of two chains, the one that costs less
// gives the earlier year to the best-supported subject that they treat differently.
data Way { chain: Chain, cost: List<Cost> }
type Cost = (Int, Int, Int)

// Whether this way would cost less than the other once it had the hop, whose cost goes at `at`.
// Most wouldn't, so this finds out without building it.
fn Way.beats_with(self, hop: Hop, at: Size, other: Way) -> Bool {
  for i, theirs in other.cost {
    ours = if i < at { @cost[i] } else if i == at { hop.cost() } else { @cost[i - 1] }
    if ours != theirs { return ours < theirs }
  }

  false
}

// A hop to an earlier year counts for its chain and any other counts against it, and either counts
// for more, the better supported its subject is.
fn Hop.cost(self) -> Cost {
  if @is_earlier() { (-1, Int(@rank), @to) } else { (1, -Int(@rank), @to) }
}

fn Hop.is_earlier(self) -> Bool { @from is some(from) and @to < from }
