// What ties the cards to the plan.
part of cards

spec fn is_card_for(plan: Plan, rank: Int, shown: Card) -> Bool {
  require 0 <= rank < plan.ranked.size
  require plan.places.size == plan.ranked.size and plan.turns.size == plan.ranked.size
  require every rival in plan.turns[rank].rivals { rival < plan.ranked.size }

  shown.number == plan.ranked[rank].number and match shown.standing {
    :planned(year) => plan.places[rank] == year
    :left_out(rivals) => plan.places[rank] is none and rivals == planning.rivals_of(plan, rank)
    else => false
  }
}

proof fn same_load(cards: [Card], places: [Int?], year: Int) {
  require cards.size == places.size
  require every rank, shown in cards {
    (shown.standing == :planned(year)) == (places[rank] == year)
  }

  claim cards.count(it => it.standing == :planned(year)) == places.count(it => it == year)

  if cards.size > 0 {
    same_load(cards[..cards.size - 1], places[..places.size - 1], year)
  }
}
