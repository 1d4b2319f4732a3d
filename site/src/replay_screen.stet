// Plays back how the plan was made, one subject at a time.
import icons { Icon }
import ../../src/cards { Card }
import ../../src/moves { Step }
import ../../src/replay
import ../../src/years { ListedYear }
import ./layout { Shell }
import ./limits { ForcedBy, LimitList }
import ./stamp { EmptyStamp, StampLink }
import ./standing { SubjectLinks, numbered }
import ./wording { years_in_words }

view ReplayScreen(edit step: Int = 1) at "/replay" in Shell {
  live steps = await Server.replay.steps()
  live subjects = await Server.cards.all()
  live open_years = await Server.years.list()
  live done = max(1, min(@step, @steps.size))

  <title>"How the plan was made"</title>
  <header>
    <hgroup>
      <h1>"How the plan was made"</h1>
      <p>
        "Subjects take turns in order of support. Earlier picks may move to make room, but never lose their place."
      </p>
    </hgroup>
  </header>
  if @steps.get(@done - 1) is some(current) {
    <div class="row controls">
      <button aria-disabled={@done == 1} on.click={@step = max(1, @done - 1)}>
        <Icon name={icons.chevron_left}/>"Back"
      </button>
      <input type="range" aria-label="Step" min="1" max="{@steps.size}" value={edit @step}/>
      <button
        class="primary"
        aria-disabled={@done == @steps.size}
        on.click={@step = min(@steps.size, @done + 1)}
      >
        "Next"<Icon name={icons.chevron_right}/>
      </button>
    </div>
    <div class="replay">
      <Commentary step={current} caption="Step {@done} of {@steps.size}" subjects={@subjects}/>
      <div class="years">
        for year in @open_years {
          <YearSoFar
            listed={year}
            placed={numbered(@subjects, placed_in(year.year, @steps[..@done]))}
            step={current}
          />
        }
      </div>
    </div>
  } else {
    <p class="empty">"No subjects are competing for a year yet."</p>
  }
}

// The numbers of the subjects that are in a year after these steps, in the order that they came.
fn placed_in(year: Int, steps: [Step]) -> List<Int> {
  var placed = List<Int>()
  for step in steps {
    for move in step.moves {
      if move.from == year { placed.retain(number => number != move.number) }
      if move.to == year { placed.push(move.number) }
    }
  }

  placed
}

view Commentary(step: Step, caption: Str, subjects: [Card]) {
  card = subjects.first_where(it => it.number == step.number) else return

  <div class="card stack commentary" role="status">
    <small class="muted">{caption}</small>
    <h2>{card.title}</h2>
    <p class="muted">
      "{card.votes.with_noun("vote", "votes")}, ticked for {years_in_words(card.open_years)}"
    </p>
    <ol>
      for move in step.moves key move.number {
        <li>
          <SubjectLinks cards={numbered(subjects, [move.number])}/>
          if move.from is some(from) and move.makes_room_for is some(other) {
            " moves from {from} to {move.to} to make room for "
            <SubjectLinks cards={numbered(subjects, [other])}/>
            if other == step.number { "." } else { ", which ranks higher." }
          } else if move.from is some(from) {
            " moves up from {from} to {move.to}, where a place has come free."
          } else {
            " takes a place in {move.to}."
          }
          <ForcedBy limit={move.limit} year={move.from}/>
        </li>
      }
      if card.standing is :left_out(rivals) {
        <li>
          "No move makes room. It's crowded out by "
          <SubjectLinks cards={numbered(subjects, rivals)}/> "."
        </li>
      }
    </ol>
  </div>
}

view YearSoFar(listed: ListedYear, placed: [Card], step: Step) {
  <article class="strip" id="year-{listed.year}">
    <header><h2>"{listed.year}"</h2></header>
    <ul class="stamps">
      for card in placed {
        move = step.moves.first_where(it => it.number == card.number)
        <li class.changed={move is not none}>
          <StampLink card={card} year={listed.year}/>
          if move is some(made) {
            <span class="tag">
              if made.from is some(from) { "From {from}" } else { "New" }
            </span>
          }
        </li>
      }
      for _ in placed.size..listed.issues { <li><EmptyStamp label="Free"/></li> }
    </ul>
    <LimitList limits={listed.limits}/>
  </article>
}
