// Every subject, in a table.
import fields
import extra/data_table { DataTable }
import ../../src/subjects { Card }
import ./layout { Shell }
import ./vote_button { VoteButton }

data Row { number: Int, title: Text, years: Text, proposer: Text, votes: Int }

Row is fields.Fields

fn row_for(subject: Card) -> Row {
  Row {
    number: subject.number,
    title: subject.title,
    years: subject.years.map(year => "{year}").join(", "),
    proposer: subject.proposer,
    votes: subject.votes,
  }
}

view SubjectsScreen() at "/subjects" in Shell {
  live listed = await Server.subjects.list()
  live columns = [
    data_table.column("title", "Subject"),
    data_table.column("years", "Years"),
    data_table.column("proposer", "Proposed by", filter: true),
    data_table.column("votes", "Votes", cell_class: "card-top"),
  ]
  live table = data_table.table(@listed.map(row_for), row => "{row.number}", @columns)

  <title>"Subjects"</title>
  <header>
    <h1>"Subjects"</h1>
    <a class="button primary" href="/subjects/new">"Propose a subject"</a>
  </header>
  <DataTable table={@table} label="Subjects" empty="Nobody has proposed a subject yet.">
    view cell(row, field) {
      card = @listed.first_where(it => it.number == row.number) else return
      match field {
        "votes" => <VoteButton card={card}/>
        else => "{@table.cell_text(row, field)}"
      }
    }
  </DataTable>
}
