// The steps by which the plan was made, for members who want to follow them.
import server/backend { User }
import ./moves
import ./planner { Issues, Plan }
import ./planning
import ./state { State }

// `from` is none for the subject whose step it is.
pub data Move { number: Int, from: Int?, to: Int }

// One subject's turn. It has no moves if the subject was left out.
pub data Step { number: Int, moves: List<Move> }

export query steps(_: User, db: State) -> List<Step> {
  steps_of(planning.current_plan(db), planning.open_issues(db))
}

pub fn steps_of(plan: Plan, issues: Issues) -> List<Step> {
  turns = moves.by_turn(issues, plan)
  List.filled_by(turns.size, rank => Step {
    number: plan.ranked[rank].number,
    moves: turns[rank].map(move => Move {
      number: plan.ranked[move.rank].number,
      from: move.from,
      to: move.to,
    }),
  })
}
