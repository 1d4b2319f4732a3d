// Explains a subject's standing.
import ../../src/cards { Card }
import ../../src/dossier { Dossier, Outlook, Shift }
import ./limits { ForcedBy, LimitMet, limit_in_words }
import ./standing { SubjectLinks, YearChips, numbered, year_of }
import ./wording { titles_in_words, years_in_words }

pub view Verdict(card: Card, file: Dossier, subjects: [Card]) {
  <section class="card stack verdict">
    match card.standing {
      :planned(year) => <Admitted
        card={card}
        year={year}
        outlook={file.outlook}
        subjects={subjects}
      />
      :left_out(rivals) => <CrowdedOut
        card={card}
        outlook={file.outlook}
        rivals={numbered(subjects, rivals)}
      />
      :no_open_year => {
        <h2>"None of its years is open"</h2>
        <p>"It keeps its votes, and will compete again if an open year is ticked for it."</p>
      }
      :announced(year) => {
        <h2>"Announced for {year}"</h2>
        <p>"This is final. No later vote can move it or remove it."</p>
      }
      :withdrawn => {
        <h2>"It has been withdrawn"</h2>
        <p>"The secretary can reinstate it, with the votes that it had."</p>
      }
      :merged(kept) => {
        <h2>"It has been merged"</h2>
        <p>
          "It was a duplicate of " <SubjectLinks cards={numbered(subjects, [kept])}/>
          ", and its votes went there."
        </p>
      }
    }
    <Duplicates merged={subjects.filter(it => it.standing == :merged(card.number))}/>
    <ClosedYears file={file} is_announced={card.standing is :announced(_)}/>
  </section>
}

view Duplicates(merged: [Card]) {
  if not merged.is_empty() {
    <p class="duplicates">
      <SubjectLinks cards={merged}/>
      if merged.size == 1 { " was merged into it." } else { " were merged into it." }
    </p>
  }
}

// What became of the ticks that no longer count. Once it's announced, only its losses matter.
view ClosedYears(file: Dossier, is_announced: Bool) {
  for closed in file.closed_years if not is_announced or not closed.rivals.is_empty() {
    <p class="closed-year muted">
      if not closed.rivals.is_empty() {
        "When {closed.year} was announced, it was crowded out by {titles_in_words(closed.rivals)}."
        <LimitMet limit={closed.limit}/>
      } else if closed.is_announced {
        "It's ticked for {closed.year}, which was announced without it."
      } else {
        "It's ticked for {closed.year}, which is no longer being planned."
      }
    </p>
  }
}

view Admitted(card: Card, year: Int, outlook: Outlook, subjects: [Card]) {
  <h2>"It has a place in {year}"</h2>
  if not outlook.shifts.is_empty() {
    <ul class="shifts">
      for shift in outlook.shifts { <ShiftRow shift={shift} subjects={subjects}/> }
    </ul>
  }
  <p class="muted">
    if card.open_years.size > 1 {
      "Until {year} is announced, it can move to another of its years, or be overtaken."
    } else {
      "Until {year} is announced, it can still be overtaken."
    }
  </p>
}

view ShiftRow(shift: Shift, subjects: [Card]) {
  move = shift.move
  from = move.from else return

  <li>
    if move.makes_room_for is some(other) {
      "It moved from {from} to {move.to} to make room for "
      if other != shift.newcomer {
        <SubjectLinks cards={numbered(subjects, [other])}/>
        ", which ranks higher and was moved to let in "
      }
    } else {
      "It moved up from {from} to {move.to}, where a place came free as room was made for "
    }
    <SubjectLinks cards={numbered(subjects, [shift.newcomer])}/>
    "."
    <ForcedBy limit={move.limit} year={from}/>
  </li>
}

view CrowdedOut(card: Card, outlook: Outlook, rivals: [Card]) {
  live full_years = Set.of(rivals.filter_map(year_of)).into_list().sorted()

  <h2>"Crowded out by {rivals.size.with_noun("subject", "subjects")}"</h2>
  <ul class="obstacles">
    for obstacle in outlook.obstacles {
      <li>
        if obstacle.limit is some(limit) {
          "{obstacle.year} has reached its {limit_in_words(limit)}."
        } else {
          "{obstacle.year} is full."
        }
      </li>
    }
  </ul>
  <p>
    if outlook.rivals_fill_their_years {
      "Every issue in {years_in_words(@full_years)} is taken by a better-supported subject that has no tick for any other open year."
    } else {
      "Within the issues and the limits, no rearrangement makes room for it unless it replaces a better-supported subject below."
    }
  </p>
  <ul class="list rivals">
    for rival in rivals {
      <li>
        <div>
          <a href="/subjects/{rival.number}">{rival.title}</a>
          <small>
            {rival.votes.with_noun("vote", "votes")}
            if rival.votes == card.votes { ", and proposed earlier" }
          </small>
        </div>
        <YearChips card={rival}/>
      </li>
    }
  </ul>
  <h3>"What would get it in"</h3>
  <ul class="advice">
    if outlook.votes_needed is some(more) and rivals.last() is some(last) {
      <li>"{more.with_noun("more vote", "more votes")} would put it ahead of {last.title}."</li>
    }
    if not outlook.years_with_room.is_empty() {
      <li>
        "Ticking {years_in_words(outlook.years_with_room, last_link: "or")} would give it a place."
      </li>
    }
  </ul>
}
