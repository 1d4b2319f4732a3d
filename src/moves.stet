// Retraces a plan one turn at a time, for the screens that explain it. After each turn, the
// subjects so far have the years that the planner would give them if there were no others. So
// nobody moves unless none of the newcomer's years has room for it, and then one chain of moves
// makes some.
//
// Drawing up the plan again for each turn would show the same, but takes far too long.
import ./planner { Contender, Gate, Plan, Rooms }
import ./rows { Theme, ThemeLimit }

// A subject taking a year. `from` is none for the one that's being admitted. It has a `limit`
// if that's what forced it out of `from`, as another of its theme came in.
pub data Move { rank: Size, from: Int?, to: Int, limit: ThemeLimit? = none }

// Gives each turn's moves, by rank: those that make room, and then the newcomer's own. A subject
// that's left out has none.
pub fn by_turn(rooms: Rooms, plan: Plan) -> List<List<Move>> {
  var places = List<Int?>.filled(plan.places.size, none), turns = List<List<Move>>()
  for rank, place in plan.places {
    chain = if place is none {
      Chain()
    } else {
      best_chain(rooms, plan.ranked, places[..rank], rank)
    }

    for move in chain { places[move.rank] = move.to }
    turns.push(chain.reversed())
  }

  if places != plan.places { panic("the moves end at the plan's years") }
  turns
}

// Whom the turn's move at this position makes room for, if it's to a later year. That's the nearest
// better-supported subject that the room is passed along to, or else the newcomer. Any other move
// takes a place that's free, or has just been left.
pub fn makes_room_for(turn: [Move], at: Size) -> Size? {
  if turn[at].from is none or turn[at].is_earlier() { return none }
  turn[at..].first_where(move => move.rank < turn[at].rank or move.from is none)?.rank
}

// The newcomer's move, then that of the subject whose place it takes, and so on.
type Chain = List<Move>

// This is Bellman and Ford's search for a shortest path, over the gates. It ends, since those so
// far already have their best years, so going round in a circle only makes a chain worse.
fn best_chain(rooms: Rooms, ranked: [Contender], places: [Int?], newcomer: Size) -> Chain {
  gates = gates_of(rooms, ranked, places)
  with_room =
    rooms.keys().map(year => Gate { year }).filter(it => planner.has_room(rooms, places, it))
  entries = ranked[newcomer].years.map(year => gate_at(gates, year, ranked[newcomer].theme))
  if entries.filter(gate => with_room.has(gate)).min_by(gate => gate.year) is some(gate) {
    return [Move { rank: newcomer, from: none, to: gate.year }]
  }

  var best = Map<Gate, Way>(), to_extend = Deque<Gate>()
  for gate in entries {
    move = Move { rank: newcomer, from: none, to: gate.year }
    best[gate] = Way { chain: [move], cost: [move.cost()] }
    to_extend.push_back(gate)
  }

  while to_extend.pop_front() is some(gate) {
    so_far = copy (best.get(gate) else panic("it has been reached"))

    // Whoever could make way at a theme's gate could do so at its year's, if that's a cheaper way.
    if best.get(Gate { year: gate.year }) is some(whole) and whole.cost < so_far.cost { continue }
    for next, move in best_moves_from(gate, gates, rooms, ranked, places) {
      // A chain can pass both a theme's gate and its year's, but it moves no subject twice.
      if so_far.chain.any(it => it.rank == move.rank) { continue }
      at = so_far.chain.count(it => it.rank < move.rank)
      if best.get(next) is some(other) and not so_far.beats_with(move, at, other) { continue }
      best[next] = Way {
        chain: so_far.chain + [move],
        cost: so_far.cost[..at] + [move.cost()] + so_far.cost[at..],
      }

      if not with_room.has(next) and not to_extend.has(next) { to_extend.push_back(next) }
    }
  }

  with_room.filter_map(gate => copy best.get(gate)).min_by(way => copy way.cost)?.chain
    else panic("the planner found room for it")
}

// The gates of the themes that have reached their limits.
fn gates_of(rooms: Rooms, ranked: [Contender], places: [Int?]) -> Set<Gate> {
  var gates = Set<Gate>()
  for year, room in rooms {
    for theme, _ in room.limits {
      gates.add(planner.gate_into(year, theme, rooms, ranked, places))
    }
  }

  gates
}

fn gate_at(gates: Set<Gate>, year: Int, theme: Theme) -> Gate {
  if gates.has(Gate { year, theme }) { Gate { year, theme } } else { Gate { year } }
}

// By the gate that it goes to. The best supported has first claim on an earlier year, and the least
// supported is the one to go later.
fn best_moves_from(
  gate: Gate,
  gates: Set<Gate>,
  rooms: Rooms,
  ranked: [Contender],
  places: [Int?],
) -> Map<Gate, Move> {
  (from, limit) = (gate.year, limit_at(gate, rooms))
  var moves = Map<Gate, Move>()
  for rank in planner.occupants_of(gate, ranked, places) {
    for to in ranked[rank].years {
      next = gate_at(gates, to, ranked[rank].theme)
      if to > from or (to < from and not moves.has(next)) {
        moves[next] = Move { rank, from, to, limit }
      }
    }
  }

  moves
}

// A limit that's as large as the year's issues forces nothing, so it isn't given as a reason.
fn limit_at(gate: Gate, rooms: Rooms) -> ThemeLimit? {
  theme = try gate.theme
  most = try planner.limit_on(rooms, gate.year, theme)
  if most < planner.issues_in(rooms, gate.year) { ThemeLimit { theme, most } } else { none }
}

// A chain, with the costs of its moves in order of rank. Of two chains, the one that costs less
// gives the earlier year to the best-supported subject that they treat differently.
data Way { chain: Chain, cost: List<Cost> }
type Cost = (Int, Int, Int)

// Whether this way would cost less than the other once it had the move, whose cost goes at `at`.
// Most wouldn't, so this finds out without building it.
fn Way.beats_with(self, move: Move, at: Size, other: Way) -> Bool {
  for i, theirs in other.cost {
    ours = if i < at { @cost[i] } else if i == at { move.cost() } else { @cost[i - 1] }
    if ours != theirs { return ours < theirs }
  }

  false
}

// A move to an earlier year counts for its chain and any other counts against it, and either counts
// for more, the better supported its subject is.
fn Move.cost(self) -> Cost {
  if @is_earlier() { (-1, Int(@rank), @to) } else { (1, -Int(@rank), @to) }
}

fn Move.is_earlier(self) -> Bool { @from is some(from) and @to < from }
