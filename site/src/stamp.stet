// A subject, drawn as a stamp.
import icons { Icon }
import ../../src/cards { Card }
import ./themes

// `year` is the one that it would be issued in. The stamp's size follows `--stamp-unit`.
pub view Stamp(card: Card, year: Int?) {
  live look = themes.look(card.theme)

  <span class="stamp">
    <span class="paper">
      <span class="print" style.background-color={@look.ink}>
        <span class="corners" aria-hidden="true">
          <span class="age">
            if card.anniversary_of is some(since) and year is some(issued) and since < issued {
              {(issued - since).with_noun("year", "years")}
            }
          </span>
          if year is some(issued) { <span>"{issued}"</span> }
        </span>
        <span class="picture"><Icon name={@look.picture}/></span>
        <span class="caption" class.long={card.title.char_count() > 32}>{card.title}</span>
      </span>
    </span>
  </span>
}

pub view StampLink(card: Card, year: Int?) {
  <a class="stamp-link" href="/subjects/{card.number}" aria-label={card.title}>
    <Stamp card={card} year={year}/>
  </a>
}

// The outline of an issue that has no subject.
pub view EmptyStamp(label: Str) { <span class="stamp vacant"><span>{label}</span></span> }
