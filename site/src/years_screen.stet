// Where the secretary opens years, and says how many issues each has.
import calls
import editing { Draft }
import time
import widgets/dialog
import widgets/toasts
import ../../src/years { ListedYear }
import ./layout { Field, Shell }
import ./limits { LimitList }

view YearsScreen() at "/years" in Shell {
  live listed = await Server.years.list()
  live latest = await Server.years.latest()

  <title>"Years"</title>
  <header>
    <hgroup>
      <h1>"Years"</h1>
      <p>"Members can tick any year that's open. Each issue is room for one subject."</p>
    </hgroup>
  </header>
  <div class="columns">
    <div class="wide">
      if @listed.is_empty() { <p class="empty">"No years are open yet."</p> }
      <ul class="list years">
        for i, year in @listed { <OpenYearRow listed={year} is_next={i == 0}/> }
      </ul>
    </div>
    <NewYearForm latest={@latest}/>
  </div>
}

view OpenYearRow(listed: ListedYear, is_next: Bool) {
  live year = listed.year
  live decision = calls.deciding_on(listed)
  var draft = Draft.of(listed.issues)

  <li>
    <h2>"{@year}"</h2>
    <form
      class="row"
      edits={edit @draft}
      key={@year}
      on.submit={
        await Server.years.resize(@year, form)
        toasts.show("Saved {@year}.", kind: :success)
      }
    >
      <div class="input">
        <input type="number" aria-label="Issues in {@year}" value={edit @draft} required/>
        <span class="muted">"issues"</span>
      </div>
      <button aria-label="Save {@year}">"Save"</button>
    </form>
    <a class="button" href="/years/{@year}/limits" aria-label="Limits for {@year}">"Limits…"</a>
    if is_next {
      <a class="button" href="/years/{@year}/announce">"Announce…"</a>
    }
    <button
      class="ghost"
      aria-label="Remove {@year}"
      on.click={
        detail = "Its subjects will move to their other years where there's room, or be left out."
        if await dialog.confirm(
          "Remove {@year}?",
          detail: detail,
          accept: "Remove year",
          is_destructive: true,
        ) {
          await Server.years.remove(@decision.seen)
        }
      }
    >
      "Remove"
    </button>
    <LimitList limits={listed.limits}/>
  </li>
}

view NewYearForm(latest: Int?) {
  var this_year = time.date(Clock.now()).year

  // allow(unchecked-edit): the form only suggests the next year, and replaces nothing.
  <form
    class="card"
    on.submit={
      await Server.years.open(form)
      form.reset()
    }
  >
    <h2>"Open a year"</h2>
    <Field
      label="Year"
      name="year"
      type="number"
      value="{max(latest else 0, @this_year) + 1}"
      required
    />
    <Field label="Issues" name="issues" type="number" value="3" required/>
    <button class="primary">"Open year"</button>
  </form>
}
