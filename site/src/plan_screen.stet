// The first screen: the stamps that are planned for each open year, and the subjects left out.
import time
import ../../src/account
import ../../src/cards { Card }
import ../../src/years { ListedYear }
import ./layout { Shell }
import ./limits { LimitList }
import ./stamp { EmptyStamp, StampLink }
import ./standing { SubjectLinks, YearChips, numbered, year_of }
import ./themes
import ./vote_button { VoteButton }

view PlanScreen() at "/" in Shell {
  live subjects = await Server.cards.all()
  live open_years = await Server.years.list()
  live is_secretary = await Server.account.is_staff()
  live filled = @subjects.count(card => card.standing is :planned(_))
  live issues = @open_years.sum(year => Int(year.issues))

  <title>"The plan"</title>
  <header>
    <hgroup>
      <h1>"Stamps for the coming years"</h1>
      if @issues > 0 {
        <p>
          "{@filled} of {@issues.with_noun("issue", "issues")} filled. Any vote can change a year until it's announced."
        </p>
        <p>
          "Best supported first, each subject gets the earliest of its years that leaves room for the others that got in."
        </p>
      }
    </hgroup>
    if @filled > 0 { <a class="button" href="/replay">"How it was made"</a> }
    if @issues > 0 {
      <a class="button primary" href="/subjects/new">"Propose a subject"</a>
    }
  </header>
  if @open_years.is_empty() {
    <div class="empty">
      <p>"No years are open for planning."</p>
      if @is_secretary { <a class="button primary" href="/years">"Open a year"</a> }
    </div>
  } else {
    <div class="board">
      <div class="stack">
        for i, year in @open_years {
          <YearStrip
            listed={year}
            may_announce={@is_secretary and i == 0}
            planned={@subjects.filter(card => year_of(card) == year.year)}
          />
        }
      </div>
      <LeftOut subjects={@subjects}/>
    </div>
  }
}

view YearStrip(listed: ListedYear, planned: [Card], may_announce: Bool) {
  var this_year = time.date(Clock.now()).year

  <article class="strip" id="year-{listed.year}">
    <header>
      <h2>"{listed.year}"</h2>
      <p class="muted">"{planned.size} of {listed.issues} filled"</p>
      if listed.year < @this_year { <span class="badge danger">"Overdue"</span> }
      if may_announce and not planned.is_empty() {
        <a class="button small" href="/years/{listed.year}/announce">"Announce…"</a>
      }
    </header>
    <ul class="stamps">
      for card in planned {
        <li>
          <StampLink card={card} year={listed.year}/>
          <div class="under">
            <VoteButton card={card}/>
            <small class="muted wide-only">
              if card.open_years.size == 1 { "Only {listed.year}" } else { "Flexible" }
            </small>
          </div>
        </li>
      }
      for _ in planned.size..listed.issues { <li><EmptyStamp label="Free"/></li> }
    </ul>
    <LimitList limits={listed.limits}/>
  </article>
}

view LeftOut(subjects: [Card]) {
  <aside class="left-out">
    <h2>"Left out for now"</h2>
    if not subjects.any(card => card.standing is :left_out(_)) {
      <p class="muted">"Nothing has been crowded out."</p>
    }
    <ul class="list">
      for card in subjects {
        :left_out(rivals) = card.standing else continue
        <Loser card={card} rivals={rivals} subjects={subjects}/>
      }
    </ul>
  </aside>
}

// A longer list than this is cut short. The subject's own screen has all of it.
const most_rivals_named = 4

view Loser(card: Card, rivals: [Int], subjects: [Card]) {
  <li>
    <div>
      <h3><a href="/subjects/{card.number}">{card.title}</a></h3>
      <div class="row facts">
        <span class="theme muted">{themes.look(card.theme).label}</span>
        <YearChips card={card}/>
      </div>
      <p class="rivals">
        "Crowded out by "
        if rivals.size <= most_rivals_named {
          <SubjectLinks cards={numbered(subjects, rivals)}/>
        } else {
          <a href="/subjects/{card.number}">"{rivals.size} subjects"</a>
          ", the last of them "
          <SubjectLinks cards={numbered(subjects, rivals[rivals.size - 1..])}/>
        }
        "."
      </p>
    </div>
    <VoteButton card={card}/>
  </li>
}
