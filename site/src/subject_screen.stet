// One subject: its stamp, the case for it, and why it stands where it does.
import calls
import widgets/dialog
import ../../src/cards { Card }
import ../../src/dossier { Dossier }
import ../../src/remarks
import ../../src/subjects { Heading }
import ./discussion { Discussion }
import ./layout { Shell }
import ./merge_button { MergeButton }
import ./stamp { Stamp }
import ./standing { StandingBadge, YearChips, is_under_consideration, year_of }
import ./themes
import ./verdict { Verdict }
import ./vote_button { VoteButton }
import ./wording { day_of }

view SubjectScreen(number: Int) at "/subjects/{number}" in Shell {
  live all_cards = await Server.cards.all()
  live file = await Server.dossier.of(number)
  live said = await Server.remarks.list(number)

  card = @all_cards.first_where(it => it.number == number) else return

  <title>{card.title}</title>
  <div class="subject">
    <div class="stack">
      <div class="mount"><Stamp card={card} year={year_of(card)}/></div>
      <Actions card={card} file={@file} subjects={@all_cards}/>
    </div>
    <div class="stack">
      <Summary card={card} file={@file}/>
      <Verdict card={card} file={@file} subjects={@all_cards}/>
      <Discussion
        number={number}
        listed={@said}
        is_under_consideration={is_under_consideration(card)}
      />
    </div>
  </div>
}

view Summary(card: Card, file: Dossier) {
  <hgroup>
    <h1>{card.title}</h1>
    <p>
      "{themes.look(card.theme).label} · "
      if card.anniversary_of is some(since) { "Anniversary of {since} · " }
      "Proposal {card.number}, by {card.proposer} on {day_of(file.proposed_at)}"
    </p>
  </hgroup>
  <div class="row facts">
    <VoteButton card={card}/>
    <StandingBadge card={card}/>
    if card.rank is some(rank) { <span class="muted">"Rank {rank}"</span> }
    <YearChips card={card}/>
  </div>
  if not file.details.story.is_blank() { <p class="story">{file.details.story}</p> }
}

view Actions(card: Card, file: Dossier, subjects: [Card]) {
  live decision = calls.deciding_on(Heading { number: card.number, title: card.title })

  <div class="row actions">
    if file.may_revise {
      <a class="button" href="/subjects/{card.number}/edit">"Edit"</a>
    }
    if file.may_merge { <MergeButton duplicate={card} subjects={subjects}/> }
    if file.may_withdraw {
      <button
        class="ghost"
        on.click={
          if await dialog.confirm(
            "Withdraw {card.title}?",
            detail: "It will leave the plan, and only the secretary can bring it back.",
            accept: "Withdraw it",
            is_destructive: true,
          ) {
            await Server.subjects.withdraw(@decision.seen)
          }
        }
      >
        "Withdraw"
      </button>
    }
    if file.may_reinstate {
      <button on.click={await Server.subjects.reinstate(@decision.seen)}>"Reinstate"</button>
    }
  </div>
}
