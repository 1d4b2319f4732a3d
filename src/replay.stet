// The steps by which the plan was made, for members who want to follow them.
import server/backend { User }
import ./planning
import ./state { State }

// `from` is none for the subject whose step it is.
pub data Move { number: Int, from: Int?, to: Int }

// One subject's turn. It has no moves if the subject was left out.
pub data Step { number: Int, moves: List<Move> }

export query steps(_: User, db: State) -> List<Step> {
  plan = planning.current_plan(db)
  List.filled_by(plan.turns.size, rank => Step {
    number: plan.ranked[rank].number,
    moves: plan.turns[rank].moves.map(move => Move {
      number: plan.ranked[move.rank].number,
      from: move.from,
      to: move.to,
    }),
  })
}
