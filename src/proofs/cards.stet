// What ties the cards to the plan.
part of cards

spec fn is_card_for(plan: Plan, rank: Int, shown: Card) -> Bool {
  0 <= rank < plan.ranked.size
    and plan.places.size == plan.ranked.size
    and plan.turns.size == plan.ranked.size
    and (every rival in plan.turns[rank].rivals { rival < plan.ranked.size })
    and shown.number == plan.ranked[rank].number
    and shown.theme == plan.ranked[rank].theme
    and shown.rank == rank + 1
    and shown.open_years == plan.ranked[rank].years
    and match shown.standing {
      :planned(year) => plan.places[rank] == year
      :left_out(rivals) => plan.places[rank] is none and rivals == planning.rivals_of(plan, rank)
      else => false
    }
}

proof fn rivals_are_planned(db: State, plan: Plan, competing: [Card], others: [Card]) {
  require follows_the_brief(db, plan) and competing.size == plan.ranked.size
  require every rank, shown in competing { is_card_for(plan, rank, shown) }
  require every shown in others { shown.standing is not :left_out(_) }
  claim rivals_have_places(competing + others)
}

proof fn years_are_within_bounds(db: State, plan: Plan, competing: [Card], others: [Card]) {
  require follows_the_brief(db, plan) and competing.size == plan.ranked.size
  require every rank, shown in competing { is_card_for(plan, rank, shown) }
  require every shown in others { shown.standing is not :planned(_) }
  claim keep_within_bounds(db, competing + others)

  prove every year: Int {
    (competing + others).count(it => it.standing == :planned(year))
      == planner.load(plan.places, year)
  } by {
    years_add_up(plan, competing, others, year)
  }

  prove every year: Int {
    every theme: Theme {
      (competing + others).count(it => it.standing == :planned(year) and it.theme == theme)
        == planner.load_of(theme, plan.ranked, plan.places, year)
    }
  } by {
    themes_add_up(plan, competing, others, year, theme)
  }
}

proof fn years_add_up(plan: Plan, competing: [Card], others: [Card], year: Int) {
  require competing.size == plan.ranked.size and plan.places.size == plan.ranked.size
  require every rank, shown in competing { is_card_for(plan, rank, shown) }
  require every shown in others { shown.standing is not :planned(_) }
  claim (competing + others).count(it => it.standing == :planned(year))
    == planner.load(plan.places, year)
}

proof fn themes_add_up(plan: Plan, competing: [Card], others: [Card], year: Int, theme: Theme) {
  require competing.size == plan.ranked.size and plan.places.size == plan.ranked.size
  require every rank, shown in competing { is_card_for(plan, rank, shown) }
  require every shown in others { shown.standing is not :planned(_) }
  claim (competing + others).count(it => it.standing == :planned(year) and it.theme == theme)
    == planner.load_of(theme, plan.ranked, plan.places, year)
}

// ## The secret ballot
// These settle every field of every card, so that two runs can be compared.

pub spec fn are_the_cards(db: State, user: User, plan: Plan, cards: [Card]) -> Bool {
  (every shown in cards { has_saved_details(db, user, shown) })
    and plan.ranked.size <= cards.size
    and (every rank in 0..plan.ranked.size { is_card_for(plan, rank, cards[rank]) })
    and are_the_others(db, plan, db.subjects.entries(), cards[plan.ranked.size..])
}

spec fn has_saved_details(db: State, user: User, shown: Card) -> Bool {
  db.subjects.row(shown.number) is some(saved)
    and shown.title == saved.details.title
    and shown.theme == saved.details.theme
    and shown.anniversary_of == saved.details.anniversary_of.map(year => Int(year))
    and shown.proposer == (db.names.row(saved.proposer_id) else "")
    and shown.votes == db.support(shown.number)
    and shown.has_my_vote == db.has_ballot(shown.number, user.id)
    and shown.may_vote == (saved.status is :proposed)
}

spec fn are_the_others(db: State, plan: Plan, subjects: [(Int, Subject)], cards: [Card]) -> Bool {
  cards.map(it => it.number)
      == subjects.map(it => it.0).filter(number => not plan.ranked.any(it => it.number == number))
    and every shown in cards {
      shown.rank is none
        and shown.open_years.is_empty()
        and shown.standing is not (:planned(_) | :left_out(_))
        and is_true_card(db, shown)
    }
}

pub proof fn same_cards(one: State, other: State, user: User, plan: Plan, a: [Card], b: [Card]) {
  require one.looks_the_same_to(user, other)
  require are_the_cards(one, user, plan, a) and are_the_cards(other, user, plan, b)
  claim a == b
}
