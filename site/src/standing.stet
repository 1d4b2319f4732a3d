// The words and marks for where a subject stands.
import ../../src/cards { Card }

// The year that it's planned or announced for.
pub fn year_of(card: Card) -> Int? {
  match card.standing {
    :planned(year) | :announced(year) => year
    else => none
  }
}

pub fn is_under_consideration(card: Card) -> Bool {
  card.standing is :planned(_) | :left_out(_) | :no_open_year
}

// The subjects that have these numbers, in the same order.
pub fn numbered(cards: [Card], numbers: [Int]) -> List<Card> {
  numbers.filter_map(number => copy cards.first_where(it => it.number == number))
}

pub fn standing_text(card: Card) -> Text {
  match card.standing {
    :planned(year) => "Planned for {year}"
    :left_out(_) => "Left out"
    :no_open_year => "No open year"
    :withdrawn => "Withdrawn"
    :announced(year) => "Announced for {year}"
    :merged(_) => "Merged"
  }
}

pub view StandingBadge(card: Card) {
  <span
    class="badge"
    class.success={card.standing is :planned(_)}
    class.primary={card.standing is :announced(_)}
    class.warning={card.standing is :left_out(_)}
  >
    {standing_text(card)}
  </span>
}

// A subject's open years, with the one that it's planned for marked.
pub view YearChips(card: Card) {
  <span class="chips">
    for year in card.open_years {
      if year == year_of(card) { <mark>"{year}"</mark> } else { <span>"{year}"</span> }
      " "
    }
  </span>
}

// Links to some subjects, as in "A, B and C".
pub view SubjectLinks(cards: [Card]) {
  for i, card in cards key card.number {
    if i > 0 {
      {if i + 1 == cards.size { " and " } else { ", " }}
    }
    <a href="/subjects/{card.number}">{card.title}</a>
  }
}
