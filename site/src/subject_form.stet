// The forms in which a member proposes a subject, and edits one.
import editing { Draft }
import router
import ../../src/dossier
import ../../src/subjects { Details, Theme }
import ../../src/years
import ./layout { Field, Shell }
import ./stamp { Design, DesignedStamp, EmptyStamp }
import ./themes

view ProposeScreen() at "/subjects/new" in Shell {
  live listed_years = await Server.years.list()
  live open_years = @listed_years.map(it => it.year)
  var draft = Draft<Details>.blank()

  <title>"Propose a subject"</title>
  <h1>"Propose a subject"</h1>
  if @open_years.is_empty() {
    <p class="empty">"Subjects can be proposed once the secretary has opened a year."</p>
  } else {
    <form
      class="subject-form"
      edits={edit @draft}
      key={1}
      on.submit={
        number = await Server.subjects.propose(form)
        form.reset()
        router.push("/subjects/{number}")
      }
    >
      <SubjectFields draft={edit @draft} open_years={@open_years}/>
      <footer><button class="primary">"Propose"</button></footer>
    </form>
  }
}

view EditScreen(number: Int) at "/subjects/{number}/edit" in Shell {
  live file = await Server.dossier.of(number)
  live listed_years = await Server.years.list()
  var draft = Draft.of(@file.details)

  <title>"Edit {@file.details.title}"</title>
  <h1>"Edit {@file.details.title}"</h1>
  if not @file.may_revise {
    <p class="empty">
      "You can't edit this subject. " <a href="/subjects/{number}">"Go back to it"</a>
    </p>
  } else {
    <form
      class="subject-form"
      edits={edit @draft}
      key={number}
      on.submit={
        await Server.subjects.revise(number, form)
        router.push("/subjects/{number}")
      }
    >
      <SubjectFields
        draft={edit @draft}
        open_years={@listed_years.map(it => it.year)}
        saved_ticks={@file.details.years.map(year => Int(year))}
        may_relabel={@file.may_relabel}
      />
      <footer>
        <button class="primary">"Save"</button>
        <button type="button" on.click={router.push("/subjects/{number}")}>"Cancel"</button>
      </footer>
    </form>
  }
}

view SubjectFields(
  edit draft: Draft<Details>,
  open_years: [Int],
  saved_ticks: [Int] = [],
  may_relabel: Bool = true,
) {
  // A tick for a closed year is refused if it's new, or isn't after the anniversary's event. Its
  // box is then shown until it's unticked.
  live refused_closed_ticks = ticks_in(@draft).filter(year => {
    is_new = not saved_ticks.has(year)
    blocks_anniversary = @draft.anniversary_of.value() is some(since) and year <= since
    not open_years.has(year) and (is_new or blocks_anniversary)
  })

  <Preview draft={@draft} open_years={open_years}/>
  <Field label="Title" value={edit @draft.title} required autocomplete="off"/>
  if not may_relabel {
    <small class="muted">
      "Others have voted for it, so only the secretary can change its title or its theme."
    </small>
  }
  <div class="columns">
    <div>
      <label>
        "Theme"
        <select value={edit @draft.theme} required>
          <option value="">"Choose a theme"</option>
          for theme in Theme.all {
            <option value={theme.name}>{themes.look(theme).label}</option>
          }
        </select>
      </label>
    </div>
    <Field
      label="Anniversary of (optional)"
      inputmode="numeric"
      placeholder="A year, such as 1879"
      value={edit @draft.anniversary_of}
    />
  </div>
  <fieldset name="years" class="year-choices" tabindex="-1">
    <legend>"Years in which it would make sense"</legend>
    <p class="muted">"The more you tick, the easier it is to make room for it, and for others."</p>
    <div class="row">
      for year in (@refused_closed_ticks + copy open_years).sorted() {
        <label>
          <input type="checkbox" aria-label="{year}" value="{year}" checked={edit @draft.years}/>
          <span>
            <b>"{year}"</b>
            if @refused_closed_ticks.has(year) {
              <small>"No longer open"</small>
            } else if @draft.anniversary_of.value() is some(since) and since < year {
              <small>{(year - since).with_noun("year", "years")}</small>
            }
          </span>
        </label>
      }
    </div>
  </fieldset>
  <label>"Why it deserves a stamp" <textarea rows="4" value={edit @draft.story}></textarea></label>
}

fn ticks_in(draft: Draft<Details>) -> List<Int> {
  draft.years.value()?.map(year => Int(year)) else []
}

// The stamp as it would look in the first year that's ticked.
view Preview(draft: Draft<Details>, open_years: [Int]) {
  live ticked = ticks_in(draft)

  <div class="preview" aria-hidden="true">
    if draft.theme.value() is some(theme) {
      <DesignedStamp
        design={Design {
          title: draft.title.value() else "Your subject",
          theme,
          anniversary_of: draft.anniversary_of.value().map(year => Int(year)),
          year: open_years.first_where(year => @ticked.has(year)),
        }}
      />
    } else {
      <EmptyStamp label="No theme yet"/>
    }
  </div>
}
