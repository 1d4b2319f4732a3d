// Retraces a plan one turn at a time, for the screens that explain it. After each turn, the
// subjects so far have the years that the planner would give them if there were no others. So
// nobody moves unless the newcomer's years are all full, and then one chain of moves makes room.
//
// Drawing up the plan again for each turn would show the same, but takes far too long.
import ./planner { Contender, Plan, Rooms }

// A subject taking a year. `from` is none for the one that's being admitted.
pub data Move { rank: Size, from: Int?, to: Int }

// Gives each turn's moves, by rank: those that make room, and then the newcomer's own. A subject
// that's left out has none.
pub fn by_turn(rooms: Rooms, plan: Plan) -> List<List<Move>> {
  var places = List<Int?>.filled(plan.places.size, none), turns = List<List<Move>>()
  for rank, place in plan.places {
    chain = if place is none { Chain() } else { best_chain(rooms, plan.ranked, places, rank) }
    for move in chain { places[move.rank] = move.to }
    turns.push(chain.reversed())
  }

  if places != plan.places { panic("the moves end at the plan's years") }
  turns
}

// Whom the turn's move at this position makes room for, if it's to a later year. That's the nearest
// better-supported subject that the room is passed along to, or else the newcomer. Any other move
// takes a place that's free, or has just been left.
pub fn makes_room_for(turn: [Move], at: Size) -> Size? {
  if turn[at].from is none or turn[at].is_earlier() { return none }
  turn[at..].first_where(move => move.rank < turn[at].rank or move.from is none)?.rank
}

// The newcomer's move, then that of the subject whose place it takes, and so on.
type Chain = List<Move>

// This is Bellman and Ford's search for a shortest path, over the years. It ends, since those so
// far already have their best years, so going round in a circle only makes a chain worse.
fn best_chain(rooms: Rooms, ranked: [Contender], places: [Int?], newcomer: Size) -> Chain {
  with_room =
    rooms.keys().filter(year => places.count(it => it == year) < planner.issues_in(rooms, year))
  ticks = ranked[newcomer].years
  if ticks.filter(year => with_room.has(year)).min() is some(year) {
    return [Move { rank: newcomer, from: none, to: year }]
  }

  var best = Map<Int, Chain>(), to_extend = Deque<Int>()
  for year in ticks {
    best[year] = [Move { rank: newcomer, from: none, to: year }]
    to_extend.push_back(year)
  }

  while to_extend.pop_front() is some(year) {
    so_far = copy (best.get(year) else panic("it has been reached"))
    for _, move in best_moves_from(year, ranked, places) {
      chain = so_far + [move]
      if best.get(move.to) is some(other) and cost(other) <= cost(chain) { continue }
      best[move.to] = chain
      if not with_room.has(move.to) and not to_extend.has(move.to) { to_extend.push_back(move.to) }
    }
  }

  with_room.filter_map(year => copy best.get(year)).min_by(chain => cost(chain))
    else panic("the planner found room for it")
}

// By the year that it goes to. The best supported has first claim on an earlier year, and the least
// supported is the one to go later.
fn best_moves_from(year: Int, ranked: [Contender], places: [Int?]) -> Map<Int, Move> {
  var moves = Map<Int, Move>()
  for rank in planner.occupants_of(planner.Gate { year }, ranked, places) {
    for to in ranked[rank].years {
      if to > year or (to < year and not moves.has(to)) {
        moves[to] = Move { rank, from: year, to }
      }
    }
  }

  moves
}

// Of two chains, the one that costs less gives the earlier year to the best-supported subject that
// they treat differently. So a move to an earlier year counts for its chain and any other counts
// against it, and either counts for more, the better supported its subject is.
fn cost(chain: Chain) -> List<(Int, Int, Int)> {
  chain.sorted_by(move => move.rank).map(move => {
    if move.is_earlier() { (-1, Int(move.rank), move.to) } else { (1, -Int(move.rank), move.to) }
  })
}

fn Move.is_earlier(self) -> Bool { @from is some(from) and @to < from }
