// The record that an announcement keeps of the subjects that were ticked for its year and left out.
import ./planner { Plan, Rooms }
import ./planning
import ./prospects
import ./rows { Heading, PassedOver }
import ./state { State }

pub fn passed_over(db: State, plan: Plan, year: Int) -> List<PassedOver> {
  proved require planning.follows_the_brief(db, plan)
  claim if db.lists_the_losers(plan, year, result) returns is_true { is_true }

  rooms = planning.open_rooms(db)
  var losses = List<PassedOver>()
  for rank in plan.losers_of(year) { losses.push(loss_at(db, rooms, plan, rank, year)) }
  losses
}

fn loss_at(db: State, rooms: Rooms, plan: Plan, rank: Size, year: Int) -> PassedOver {
  proved require planning.follows_the_brief(db, plan) and rank < plan.ranked.size
  claim if db.is_true_loss(plan, rank, result) returns is_true { is_true }
  claim result.limit == prospects.limit_met(rooms, plan, rank, year)

  rivals = plan.turns[rank].rivals.map(rival => plan.ranked[rival].number)
  PassedOver {
    subject: heading_at(db, plan, rank),
    votes: plan.ranked[rank].votes,
    rivals,
    limit: prospects.limit_met(rooms, plan, rank, year),
  }
}

pub fn rival_titles(db: State, losses: [PassedOver]) -> Map<Int, Text> {
  claim if db.has_the_titles(losses, result) returns is_true { is_true }

  var titles = Map<Int, Text>()
  for loss in losses {
    for rival in loss.rivals {
      if titles.has(rival) { continue }
      titles[rival] = db.subjects.get(rival)?.details.title else panic("it's in the plan")
    }
  }

  titles
}

fn heading_at(db: State, plan: Plan, rank: Size) -> Heading {
  claim db.is_heading_at(plan, rank, result)

  number = plan.ranked[rank].number
  Heading { number, title: db.subjects.get(number)?.details.title else panic("it's in the plan") }
}
