// The steps by which the plan was made, for members who want to follow them.
import server/backend { User }
import ./moves
import ./planner { Plan, Rooms }
import ./planning
import ./rows { ThemeLimit }
import ./state { State }

// `from` is none for the subject whose step it is. A move to a later year makes room for another.
// `limit` is the one that forced it out of `from`, if any did.
pub data Move { number: Int, from: Int?, to: Int, makes_room_for: Int?, limit: ThemeLimit? }

// One subject's turn. It has no moves if the subject was left out.
pub data Step { number: Int, moves: List<Move> }

export query steps(_: User, db: State) -> List<Step> {
  steps_of(planning.current_plan(db), planning.open_rooms(db))
}

pub fn steps_of(plan: Plan, rooms: Rooms) -> List<Step> {
  turns = moves.by_turn(rooms, plan)
  List.filled_by(turns.size, rank => Step {
    number: plan.ranked[rank].number,
    moves: List.filled_by(turns[rank].size, at => numbered(plan, turns[rank], at)),
  })
}

fn numbered(plan: Plan, turn: [moves.Move], at: Size) -> Move {
  Move {
    number: plan.ranked[turn[at].rank].number,
    from: turn[at].from,
    to: turn[at].to,
    makes_room_for: moves.makes_room_for(turn, at).map(rank => plan.ranked[rank].number),
    limit: turn[at].limit,
  }
}
