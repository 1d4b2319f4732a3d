// The years that have been announced, and the subjects that were passed over for each.
import ../../src/album { AnnouncedYear }
import ../../src/cards { Card }
import ./layout { Shell }
import ./limits { LimitList, LimitMet }
import ./stamp { StampLink }
import ./wording { day_of, titles_in_words }

view AlbumScreen() at "/album" in Shell {
  live album = await Server.album.all()
  live subjects = await Server.cards.all()

  <title>"Album"</title>
  <header>
    <hgroup>
      <h1>"Album"</h1>
      <p>"These years have been announced, and no vote can change them."</p>
    </hgroup>
  </header>
  if @album.years.is_empty() {
    <p class="empty">"The secretary hasn't announced a year yet."</p>
  }
  for record in @album.years {
    <AlbumPage
      record={record}
      titles={@album.titles}
      issued={@subjects.filter(card => card.standing == :announced(record.year))}
    />
  }
}

view AlbumPage(record: AnnouncedYear, titles: [Text], issued: [Card]) {
  <article class="strip" id="year-{record.year}">
    <header>
      <h2>"{record.year}"</h2>
      <p class="muted">"Announced on {day_of(record.at)} by {record.by}"</p>
    </header>
    <div class="contents">
      <ul class="stamps">
        for card in issued {
          <li>
            <StampLink card={card} year={record.year}/>
            <small class="muted">{card.votes.with_noun("vote", "votes")}</small>
          </li>
        }
      </ul>
      if not record.passed_over.is_empty() {
        <div class="passed-over">
          <h3>"Passed over"</h3>
          <ul>
            for loser in record.passed_over {
              <li>
                <a href="/subjects/{loser.number}">{titles[loser.title]}</a>
                ", with {loser.votes.with_noun("vote", "votes")}, was crowded out by "
                match loser.rivals {
                  :named(rivals) => "{titles_in_words(rivals.map(rival => copy titles[rival]))}"
                  :counted(count) => <a href="/subjects/{loser.number}">"{count} subjects"</a>
                }
                "."
                <LimitMet limit={loser.limit}/>
              </li>
            }
          </ul>
        </div>
      }
    </div>
    <LimitList limits={record.limits}/>
  </article>
}
