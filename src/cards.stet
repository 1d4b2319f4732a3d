// What members are shown of each subject, with its standing in the plan.
import server/backend { User }
import ./access
import ./account
import ./planner { Plan }
import ./planning
import ./rows { Subject, Theme }
import ./state { State }

// `rivals` are the numbers of the subjects that crowded this one out, best supported first.
pub type Standing =
  | planned(year: Int)
  | left_out(rivals: List<Int>)
  | no_open_year
  | withdrawn
  | announced(year: Int)

pub data Card {
  key number: Int,
  title: Text,
  theme: Theme,
  anniversary_of: Int?,
  proposer: Text,
  votes: Int,
  has_my_vote: Bool,
  may_vote: Bool,
  // Its position in order of support, from 1, if it's competing for a year.
  rank: Int? = none,
  open_years: List<Int> = [],
  standing: Standing,
}

// Gives the subjects that are competing in order of support, and then the rest.
export query all(user: User, db: State) -> List<Card> {
  plan = planning.current_plan(db)
  var cards = List<Card>()
  for rank, contender in plan.ranked {
    subject = db.subjects.get(contender.number) else panic("the plan was made from these rows")
    cards.push(Card {
      ..card(db, user, contender.number, subject),
      rank: rank + 1,
      open_years: contender.years,
      standing: standing_in(plan, rank),
    })
  }

  competing = Set.of(plan.ranked.map(it => Int(it.number)))
  for row in db.subjects.all() {
    if not competing.has(row.key()) { cards.push(card(db, user, row.key(), row.value())) }
  }

  cards
}

fn standing_in(plan: Plan, rank: Size) -> Standing {
  match plan.places[rank] {
    some(year) => :planned(year)
    none => :left_out(plan.turns[rank].rivals.map(rival => Int(plan.ranked[rival].number)))
  }
}

// The card of a subject that isn't competing.
fn card(db: State, user: User, number: Int, subject: Subject) -> Card {
  Card {
    number,
    title: subject.details.title,
    theme: subject.details.theme,
    anniversary_of: subject.details.anniversary_of.map(year => Int(year)),
    proposer: account.name_of(db, subject.proposer_id),
    votes: db.votes_for(number),
    has_my_vote: db.has_vote_from(user, number),
    may_vote: access.subject_refusal(user, subject, :vote) is none,
    standing: match subject.status {
      :proposed => :no_open_year
      :withdrawn => :withdrawn
      :announced(year) => :announced(year)
    },
  }
}
