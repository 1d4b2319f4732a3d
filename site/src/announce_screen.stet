// Where the secretary looks a year over, and announces it.
import calls
import icons { Icon }
import router
import widgets/dialog
import widgets/toasts
import ../../src/announcements
import ../../src/cards { Card }
import ../../src/lineups { Lineup, Pick }
import ../../src/subjects { Theme }
import ../../src/years { ThemeLimit }
import ./layout { Shell }
import ./limits { LimitList, limit_in_words }
import ./stamp { Design, DesignedStamp, EmptyStamp }
import ./standing { SubjectLinks }
import ./wording { titles_in_words, years_in_words }

view AnnounceScreen(year: Int) at "/years/{year}/announce" in Shell {
  live lineup = await Server.announcements.preview(year)
  live subjects = await Server.cards.all()
  live ruled_out = await Server.years.ruled_out_by(year)
  live decision = calls.deciding_on(@lineup)

  <title>"Announce {year}"</title>
  <header>
    <hgroup>
      <h1>"Announce {year}"</h1>
      <p>
        "These stamps will be final. The later years stay open, and keep changing with the votes."
      </p>
    </hgroup>
  </header>
  <article class="strip" id="year-{year}">
    <header><h2>"{year}"</h2></header>
    <ul class="stamps">
      for pick in @lineup.subjects { <li><PickLink pick={pick} year={year}/></li> }
      for _ in @lineup.subjects.size..@lineup.issues { <li><EmptyStamp label="Unused"/></li> }
    </ul>
    <LimitList limits={@lineup.limits}/>
  </article>
  if not @lineup.subjects.is_empty() { <Stories picks={@lineup.subjects}/> }
  <Warnings lineup={@lineup} subjects={@subjects}/>
  if ruling_out(year, @ruled_out) is some(warning) { <p class="alert warning">{warning}</p> }
  <div class="row">
    <button
      class="primary"
      disabled={@lineup.subjects.is_empty()}
      on.click={
        // The screen may name other years by the time that they confirm.
        ruled_out_when_asked = copy @ruled_out
        var detail = "{titles_in_words(@lineup.subjects.map(it => copy it.title))} will be final. This can't be undone."
        if ruling_out(year, ruled_out_when_asked) is some(warning) { detail += " {warning}" }
        if await dialog.confirm("Announce {year}?", detail: detail, accept: "Announce it") {
          await Server.announcements.announce(@decision.seen, ruled_out_when_asked)
          router.replace("/album")
          toasts.show("{year} has been announced.", kind: :success)
        }
      }
    >
      <Icon name={icons.megaphone}/>
      "Announce {year}"
    </button>
    <a class="button" href="/">"Not yet"</a>
  </div>
}

fn ruling_out(year: Int, ruled_out: [Int]) -> Text? {
  if ruled_out.is_empty() { return none }
  "Announcing {year} rules out {years_in_words(ruled_out)}, which can never be planned afterwards."
}

// This is drawn from the lineup, and not from a card, so that what's seen is what's sent.
view PickLink(pick: Pick, year: Int) {
  <a class="stamp-link" href="/subjects/{pick.number}" aria-label={pick.title}>
    <DesignedStamp
      design={Design {
        title: pick.title,
        theme: pick.theme,
        anniversary_of: pick.anniversary_of.map(since => Int(since)),
        year,
      }}
    />
  </a>
}

view Stories(picks: [Pick]) {
  <section class="stories">
    <h2>"Their stories will be final too"</h2>
    <ul class="list">
      for pick in picks {
        <li>
          <div>
            <h3>{pick.title}</h3>
            if pick.story.is_blank() {
              <small>"It has no story."</small>
            } else {
              <p>{pick.story}</p>
            }
          </div>
        </li>
      }
    </ul>
  </section>
}

view Warnings(lineup: Lineup, subjects: [Card]) {
  live unused = lineup.issues - lineup.subjects.size
  live last_chance =
    subjects.filter(card => card.standing is :left_out(_) and card.open_years == [lineup.year])

  if lineup.subjects.is_empty() {
    <p class="alert warning">
      "No subject is planned for {lineup.year}, so there's nothing to announce."
    </p>
  } else if @unused > 0 {
    <p class="alert warning">
      <span>
        "{@unused.with_noun("issue", "issues")} will go unused."
        <KeptOut lineup={lineup} subjects={subjects}/>
      </span>
    </p>
  }
  if not @last_chance.is_empty() {
    <p class="alert warning">
      <span>
        "This is the last open year that's ticked for "
        <SubjectLinks cards={@last_chance}/>
        ", which will miss out."
      </span>
    </p>
  }
}

// While an issue is free, nothing but the limit on its theme can keep a subject out of the year.
view KeptOut(lineup: Lineup, subjects: [Card]) {
  live losers =
    subjects.filter(card => card.standing is :left_out(_) and card.open_years.has(lineup.year))

  for theme in Theme.all {
    most = lineup.limits.get(theme) else continue
    kept_out = @losers.filter(card => card.theme == theme)
    if not kept_out.is_empty() {
      " The {limit_in_words(ThemeLimit { theme, most })} keeps out "
      <SubjectLinks cards={kept_out}/>
      "."
    }
  }
}
