// One subject: its stamp, the case for it, and why it stands where it does.
import locale
import ../../src/cards { Card }
import ../../src/dossier { Dossier }
import ./layout { Shell }
import ./stamp { Stamp }
import ./standing { StandingBadge, YearChips, planned_year }
import ./themes
import ./verdict { Verdict }
import ./vote_button { VoteButton }

view SubjectScreen(number: Int) at "/subjects/{number}" in Shell {
  live subjects = await Server.cards.all()
  live file = await Server.dossier.of(number)

  card = @subjects.first_where(it => it.number == number) else return

  <title>{card.title}</title>
  <div class="subject">
    <div class="mount"><Stamp card={card} year={planned_year(card)}/></div>
    <div class="stack">
      <Summary card={card} file={@file}/>
      <Verdict card={card} file={@file} subjects={@subjects}/>
    </div>
  </div>
}

view Summary(card: Card, file: Dossier) {
  <hgroup>
    <h1>{card.title}</h1>
    <p>
      "{themes.look(card.theme).label} · "
      if card.anniversary_of is some(since) { "Anniversary of {since} · " }
      "Proposal {card.number}, by {card.proposer} on {locale.date_time(file.proposed_at)}"
    </p>
  </hgroup>
  <div class="row facts">
    <VoteButton card={card}/>
    <StandingBadge card={card}/>
    if card.rank is some(rank) { <span class="muted">"Rank {rank}"</span> }
    <YearChips card={card}/>
  </div>
  if not file.details.story.is_blank() { <p class="story">{file.details.story}</p> }
}
