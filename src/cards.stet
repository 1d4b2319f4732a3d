// What members are shown of each subject, with its standing in the plan.
part proofs/cards

import server/backend { User }
import server/store
import ./access
import ./account
import ./planner { Plan }
import ./planning {
  follows_the_brief, is_better_supported, leave_no_room, limit_in, may_go_in, room_in,
}
import ./rows { Subject, Theme }
import ./state { State }

// `rivals` are the numbers of the subjects that crowded this one out, best supported first.
pub type Standing =
  | planned(year: Int)
  | left_out(rivals: List<Int>)
  | no_open_year
  | withdrawn
  | announced(year: Int)
  | merged(kept: Int)

pub data Card {
  key number: Int,
  title: Text,
  theme: Theme,
  anniversary_of: Int?,
  proposer: Text,
  votes: Int,
  has_my_vote: Bool,
  may_vote: Bool,
  // Its position in order of support, from 1, if it's competing for a year.
  rank: Int? = none,
  open_years: List<Int> = [],
  standing: Standing,
}

// The card has its subject's saved votes, and a standing that the brief allows.
spec fn is_true_card(db: State, shown: Card) -> Bool {
  db.subjects.row(shown.number) is some(saved)
    and shown.title == saved.details.title
    and shown.votes == db.support(shown.number)
    and match shown.standing {
      :planned(year) => may_go_in(db, shown.number, year)
      :left_out(rivals) => saved.status is :proposed
        and leave_no_room(db, rivals, shown.number)
        and every rival in rivals { is_better_supported(db, rival, shown.number) }
      :no_open_year => saved.status is :proposed
        and every year: Int { not may_go_in(db, shown.number, year) }
      :withdrawn => saved.status is :withdrawn
      :announced(year) => saved.status == :announced(year)
      :merged(kept) => saved.status == :merged(kept)
    }
}

spec fn has_one_card_each(db: State, cards: [Card]) -> Bool {
  cards.all_distinct(it => it.number) and every (number, _) in db.subjects.entries() {
    any shown in cards { shown.number == number }
  }
}

// No year has more subjects than issues, or more of a theme than its limit.
spec fn keep_within_bounds(db: State, cards: [Card]) -> Bool {
  (every year: Int {
    cards.count(it => it.standing == :planned(year)) <= room_in(db, year)
  })
    and every year: Int {
      every theme: Theme {
        if limit_in(db, year, theme) is some(most) {
          cards.count(it => it.standing == :planned(year) and it.theme == theme) <= most
        }
      }
    }
}

spec fn rivals_have_places(cards: [Card]) -> Bool {
  every loser in cards {
    if loser.standing is :left_out(rivals) {
      every rival in rivals {
        any shown in cards { shown.number == rival and shown.standing is :planned(_) }
      }
    }
  }
}

// Gives the subjects that are competing in order of support, and then the rest.
export query all(user: User, db: State) -> List<Card> {
  claim succeeds and has_one_card_each(db, result)
  claim succeeds and every shown in result { is_true_card(db, shown) }
  claim succeeds and keep_within_bounds(db, result)
  claim succeeds and rivals_have_places(result)
  claim succeeds and are_the_cards(db, user, planning.current_plan(db), result)

  // It always answers, unless the store's own checks panic.
  claim terminates
  claim never panics except [
    store.panic_too_many_rows,
    store.panic_key_has_wrong_type,
    store.panic_missing_row,
  ]

  plan = planning.current_plan(db)
  (competing, others) = (competing_cards(db, user, plan), other_cards(db, user, plan))
  proof years_are_within_bounds(db, plan, competing, others)
  proof rivals_are_planned(db, plan, competing, others)
  competing + others
}

fn competing_cards(db: State, user: User, plan: Plan) -> List<Card> {
  proved require follows_the_brief(db, plan)
  claim result.size == plan.ranked.size
  claim every rank, shown in result { is_card_for(plan, rank, shown) and is_true_card(db, shown) }
  claim every shown in result { has_saved_details(db, user, shown) }

  List.filled_by(plan.ranked.size, rank => competing_card(db, user, plan, rank))
}

fn competing_card(db: State, user: User, plan: Plan, rank: Size) -> Card {
  proved require follows_the_brief(db, plan) and rank < plan.ranked.size
  claim is_card_for(plan, rank, result) and is_true_card(db, result)
  claim has_saved_details(db, user, result)

  contender = plan.ranked[rank]
  prove contender.years.has(contender.years[0])
    and may_go_in(db, contender.number, contender.years[0])
  subject = db.subjects.get(contender.number) else panic("the plan was made from these rows")
  standing = standing_in(plan, rank)
  prove if standing is :left_out(rivals) {
    rivals == planning.rivals_of(plan, rank) and leave_no_room(db, rivals, contender.number)
  }

  Card {
    ..card(db, user, contender.number, subject),
    rank: rank + 1,
    open_years: contender.years,
    standing,
  }
}

fn other_cards(db: State, user: User, plan: Plan) -> List<Card> {
  proved require planning.are_the_contenders(db, plan.ranked)
  claim result.all_distinct(it => it.number)
  claim every shown in result {
    is_true_card(db, shown)
      and shown.standing is not (:planned(_) | :left_out(_))
      and every contender in plan.ranked { contender.number != shown.number }
  }

  claim every (number, _) in db.subjects.entries() {
    (any contender in plan.ranked { contender.number == number })
      or any shown in result { shown.number == number }
  }

  claim are_the_others(db, plan, db.subjects.entries(), result)
  claim every shown in result { has_saved_details(db, user, shown) }

  competing = Set.of(plan.ranked.map(it => it.number))
  var cards = List<Card>()
  for done, (number, subject) in db.subjects.all().to_list() {
    invariant are_the_others(db, plan, db.subjects.entries()[..done], cards)
    invariant cards.all_distinct(it => it.number)
    invariant every shown in cards {
      every (later, _) in db.subjects.entries()[done..] { shown.number < later }
    }

    if not competing.has(number) { cards.push(card(db, user, number, subject)) }
  }

  cards
}

fn standing_in(plan: Plan, rank: Size) -> Standing {
  match plan.places[rank] {
    some(year) => :planned(year)
    none => :left_out(plan.turns[rank].rivals.map(rival => plan.ranked[rival].number))
  }
}

// The card of a subject that isn't competing.
fn card(db: State, user: User, number: Int, subject: Subject) -> Card {
  Card {
    number,
    title: subject.details.title,
    theme: subject.details.theme,
    anniversary_of: subject.details.anniversary_of.map(year => Int(year)),
    proposer: account.name_of(db, subject.proposer_id),
    votes: db.votes_for(number),
    has_my_vote: db.has_vote_from(user, number),
    may_vote: access.subject_refusal(user, subject, :vote) is none,
    standing: match subject.status {
      :proposed => :no_open_year
      :withdrawn => :withdrawn
      :announced(year) => :announced(year)
      :merged(kept) => :merged(kept)
    },
  }
}
