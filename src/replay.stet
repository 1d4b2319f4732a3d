// The steps by which the plan was made, for members who want to follow them.
import server/backend { User }
import ./moves { Step }
import ./planning
import ./state { State }

export query steps(_: User, db: State) -> List<Step> {
  moves.steps_of(planning.current_plan(db), planning.open_rooms(db))
}
