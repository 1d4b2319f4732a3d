// The rest of what's shown on one subject's screen, beside its card.
import server/backend { User }
import ./access
import ./moves { Move, Step }
import ./planner { Plan, Rooms }
import ./planning
import ./prospects { Obstacle }
import ./rows { Details, ThemeLimit }
import ./state { State }

// One of the subject's moves, and the newcomer in whose turn it was made.
pub data Shift { key newcomer: Int, move: Move }

// A year that was ticked and isn't open. It has rivals if it was announced with the subject left
// out, and then a limit too if its theme had reached one.
pub data ClosedYear {
  key year: Int,
  is_announced: Bool,
  rivals: List<Text>,
  limit: ThemeLimit? = none,
}

pub data Dossier {
  details: Details,
  proposed_at: Moment,
  closed_years: List<ClosedYear>,
  may_revise: Bool,
  may_relabel: Bool,
  may_withdraw: Bool,
  may_reinstate: Bool,
  may_merge: Bool,
  outlook: Outlook,
}

// The part of a dossier that comes from the plan alone.
pub data Outlook {
  shifts: List<Shift> = [],
  // The rest are for a subject that's left out.
  obstacles: List<Obstacle> = [],
  rivals_fill_their_years: Bool = false,
  votes_needed: Int? = none,
  years_with_room: List<Int> = [],
}

export query of(user: User, db: State, number: Int) -> Dossier {
  subject = access.subject(db, user, number, :read)
  outlook = outlook_of(number, planning.current_plan(db), planning.open_rooms(db))
  Dossier {
    details: subject.details,
    proposed_at: subject.proposed_at,
    closed_years: closed_years(db, number, subject.details),
    may_revise: access.subject_refusal(user, subject, :revise) is none,
    may_relabel: access.may_relabel(db, user, number),
    may_withdraw: access.subject_refusal(user, subject, :withdraw) is none,
    may_reinstate: access.subject_refusal(user, subject, :reinstate) is none,
    may_merge: access.subject_refusal(user, subject, :merge) is none,
    outlook,
  }
}

pub fn outlook_of(number: Int, plan: Plan, rooms: Rooms) -> Outlook {
  rank = plan.ranked.find_where(it => it.number == number) else return Outlook {}
  if plan.places[rank] is not none {
    return Outlook { shifts: shifts_of(number, moves.steps_of(plan, rooms)) }
  }

  Outlook {
    obstacles: prospects.obstacles(rooms, plan, rank),
    rivals_fill_their_years: prospects.rivals_fill_their_years(rooms, plan, rank),
    votes_needed: prospects.votes_needed(plan, rank),
    years_with_room: prospects.years_with_room(rooms, plan, rank),
  }
}

// Its own turn only gives it a first place, which isn't a shift.
fn shifts_of(number: Int, steps: [Step]) -> List<Shift> {
  steps.filter_map(step => {
    move = try step.moves.first_where(it => it.number == number and it.from is not none)
    Shift { newcomer: step.number, move }
  })
}

// A loss is listed even if its year has been unticked since, because the album sends people here.
fn closed_years(db: State, number: Int, details: Details) -> List<ClosedYear> {
  ticks = details.years.map(year => Int(year))
  years = Set.of(ticks + db.years.all().keys()).into_list().sorted()
  years
    .filter_map(year => closed_year(db, year, number))
    .filter(it => ticks.has(it.year) or not it.rivals.is_empty())
}

fn closed_year(db: State, year: Int, number: Int) -> ClosedYear? {
  saved = db.years.get(year) else return ClosedYear { year, is_announced: false, rivals: [] }
  record = try saved.announcement
  loss = record.passed_over.value.first_where(it => it.subject.number == number)
  ClosedYear {
    year,
    is_announced: true,
    rivals: loss.map(it => record.titles_of(it.rivals)) else [],
    limit: loss?.limit,
  }
}
