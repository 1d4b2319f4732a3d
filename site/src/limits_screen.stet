// Where the secretary limits how many subjects of each theme a year may have.
import editing { Draft }
import router
import widgets/toasts
import ../../src/years
import ./layout { Field, Shell }
import ./themes

view LimitsScreen(year: Int) at "/years/{year}/limits" in Shell {
  live saved = await Server.years.limit_fields(year)
  var draft = Draft.of(@saved)

  <title>"Limits for {year}"</title>
  <header>
    <hgroup>
      <h1>"Limits for {year}"</h1>
      <p>
        "The most subjects that {year} may have of each theme, from 1 to 12. Leave a theme blank for no limit. An issue goes unused before a limit is broken."
      </p>
    </hgroup>
  </header>
  <form
    class="short-form"
    edits={edit @draft}
    key={year}
    on.submit={
      await Server.years.set_limits(year, form)
      router.push("/years")
      toasts.show("Saved the limits for {year}.", kind: :success)
    }
  >
    <Field
      label="All themes"
      placeholder="One figure to fill in for all nine"
      inputmode="numeric"
      autocomplete="off"
      data-never-store=""
      on.input={for i in 0..@draft.size { editing.enter(edit @draft[i].most, value) }}
    />
    <div class="themes">
      for i, field in @draft {
        theme = field.theme.value() else continue
        <Field
          label={themes.look(theme).label}
          inputmode="numeric"
          autocomplete="off"
          value={edit @draft[i].most}
        />
      }
    </div>
    <footer>
      <button class="primary">"Save"</button>
      <button type="button" on.click={router.push("/years")}>"Cancel"</button>
    </footer>
  </form>
}
