// The form in which a member proposes a subject.
import editing { Draft }
import router
import ../../src/subjects { Details, Theme }
import ../../src/years
import ./layout { Field, Shell }
import ./themes

view ProposeScreen() at "/subjects/new" in Shell {
  live listed_years = await Server.years.list()
  live open_years = @listed_years.map(it => it.year)
  var draft = Draft<Details>.blank()

  <title>"Propose a subject"</title>
  <h1>"Propose a subject"</h1>
  if @open_years.is_empty() {
    <p class="empty">"Subjects can be proposed once the secretary has opened a year."</p>
  } else {
    <form
      edits={edit @draft}
      key={1}
      on.submit={
        number = await Server.subjects.propose(form)
        form.reset()
        router.push("/subjects/{number}")
      }
    >
      <SubjectFields draft={edit @draft} open_years={@open_years}/>
      <footer><button class="primary">"Propose"</button></footer>
    </form>
  }
}

view SubjectFields(edit draft: Draft<Details>, open_years: [Int]) {
  <Field label="Title" value={edit @draft.title} required autocomplete="off"/>
  <div class="columns">
    <label>
      "Theme"
      <select value={edit @draft.theme}>
        for theme in Theme.all {
          <option value={theme.name}>{themes.look(theme).label}</option>
        }
      </select>
    </label>
    <Field
      label="Anniversary of (optional)"
      inputmode="numeric"
      placeholder="A year, such as 1879"
      value={edit @draft.anniversary_of}
    />
  </div>
  <fieldset name="years" class="year-choices">
    <legend>"Years in which it would make sense"</legend>
    <p class="muted">"The more you tick, the easier it is to make room for it, and for others."</p>
    <div class="row">
      for year in open_years {
        <label>
          <input type="checkbox" aria-label="{year}" value="{year}" checked={edit @draft.years}/>
          <span>
            <b>"{year}"</b>
            if @draft.anniversary_of.value() is some(since) and since < year {
              <small>{(year - since).with_noun("year", "years")}</small>
            }
          </span>
        </label>
      }
    </div>
  </fieldset>
  <label>"Why it deserves a stamp" <textarea rows="4" value={edit @draft.story}></textarea></label>
}
