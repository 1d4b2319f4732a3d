// Every subject, in a table that can be searched, sorted and filtered.
import fields
import extra/data_table { DataTable }
import ../../src/cards { Card }
import ./layout { Shell }
import ./standing { StandingBadge, YearChips, standing_text }
import ./themes
import ./vote_button { VoteButton }

// What the table sorts and filters by.
data Row {
  number: Int,
  title: Text,
  rank: Int?,
  standing: Text,
  years: Text,
  theme: Text,
  proposer: Text,
  votes: Int,
}

Row is fields.Fields

fn row_for(card: Card) -> Row {
  Row {
    number: card.number,
    title: card.title,
    rank: card.rank,
    standing: standing_text(card),
    years: card.open_years.map(year => "{year}").join(" "),
    theme: themes.look(card.theme).label,
    proposer: card.proposer,
    votes: card.votes,
  }
}

view SubjectsScreen() at "/subjects" in Shell {
  live subjects = await Server.cards.all()
  live by_number = Map.of(@subjects, card => (card.number, copy card))
  live columns = [
    data_table.column("title", "Subject", cell_class: "wrap"),
    data_table.column("rank", "Rank"),
    data_table.column("standing", "Standing", filter: true),
    data_table.column("years", "Open years"),
    data_table.column("theme", "Theme", filter: true, cell_class: "wide-only"),
    data_table.column("proposer", "Proposed by", filter: true),
    data_table.column("votes", "Votes", cell_class: "card-top"),
  ]
  live table = data_table.table(@subjects.map(row_for), row => "{row.number}", @columns)

  <title>"Subjects"</title>
  <header>
    <hgroup>
      <h1>"Subjects"</h1>
      <p>"Vote for as many as you like. The others see only the totals."</p>
    </hgroup>
    <a class="button primary" href="/subjects/new">"Propose a subject"</a>
  </header>
  <DataTable table={@table} label="Subjects" empty="Nobody has proposed a subject yet.">
    view cell(row, field) {
      card = @by_number.get(row.number) else return
      match field {
        "title" => <a class="row-link" href="/subjects/{card.number}">{card.title}</a>
        "standing" => <StandingBadge card={card}/>
        "years" => <YearChips card={card}/>
        "votes" => <VoteButton card={card}/>
        else => "{@table.cell_text(row, field)}"
      }
    }
  </DataTable>
}
