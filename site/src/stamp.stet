// A subject, drawn as a stamp.
import icons { Icon }
import ../../src/cards { Card }
import ../../src/subjects { Theme }
import ./themes

// What's printed on a stamp. `year` is the one that it would be issued in.
pub data Design { title: Text, theme: Theme, anniversary_of: Int? = none, year: Int? = none }

pub view Stamp(card: Card, year: Int?) {
  <DesignedStamp
    design={Design {
      title: card.title,
      theme: card.theme,
      anniversary_of: card.anniversary_of,
      year,
    }}
    is_postmarked={card.standing is :announced(_)}
  />
}

// Its size follows `--stamp-unit`.
pub view DesignedStamp(design: Design, is_postmarked: Bool = false) {
  live look = themes.look(design.theme)

  <span class="stamp">
    <span class="paper">
      <span class="print" style.background-color={@look.ink}>
        <span class="corners" aria-hidden="true">
          <span class="age">
            if design.anniversary_of is some(since)
                and design.year is some(issued)
                and since < issued {
              {(issued - since).with_noun("year", "years")}
            }
          </span>
          if design.year is some(issued) { <span>"{issued}"</span> }
        </span>
        <span class="picture"><Icon name={@look.picture}/></span>
        <span class="caption" class.long={design.title.char_count() > 32}>{design.title}</span>
      </span>
    </span>
    if is_postmarked { <Postmark/> }
  </span>
}

pub view StampLink(card: Card, year: Int?) {
  <a class="stamp-link" href="/subjects/{card.number}" aria-label={card.title}>
    <Stamp card={card} year={year}/>
  </a>
}

// The outline of an issue that has no subject.
pub view EmptyStamp(label: Str) { <span class="stamp vacant"><span>{label}</span></span> }

// Cancels a stamp that has been announced.
view Postmark() {
  <svg class="postmark" viewBox="0 0 120 60" aria-hidden="true">
    <circle cx="90" cy="30" r="27"/>
    <circle cx="90" cy="30" r="22"/>
    <path d="m79 31 8 8 15-17"/>
    for y in [18, 30, 42] { <path d="M2 {y}q7.5-7 15 0t15 0 15 0 13 0"/> }
  </svg>
}
