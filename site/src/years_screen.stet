// Where the secretary opens years, and says how many issues each has.
import calls
import editing { Draft }
import time
import widgets/dialog
import widgets/toasts
import ../../src/years { ListedYear }
import ./layout { Field, Shell }
import ./limits { LimitList }

view YearsScreen() at "/years" in Shell {
  live listed = await Server.years.list()
  live latest = await Server.years.latest()
  live this_year = await Server.years.current()

  <title>"Years"</title>
  <header>
    <hgroup>
      <h1>"Years"</h1>
      <p>"Members can tick any year that's open. Each issue is room for one subject."</p>
    </hgroup>
  </header>
  <div class="columns">
    <div class="wide">
      if @listed.is_empty() { <p class="empty">"No years are open yet."</p> }
      <ul class="list years">
        for i, year in @listed {
          <OpenYearRow listed={year} is_next={i == 0} is_over={year.year < @this_year}/>
        }
      </ul>
    </div>
    <NewYearForm latest={@latest}/>
  </div>
}

view OpenYearRow(listed: ListedYear, is_next: Bool, is_over: Bool) {
  live year = listed.year
  live decision = calls.deciding_on(listed)
  var draft = Draft.of(listed.issues)

  <li>
    <h2>"{@year}"</h2>
    <form
      class="row"
      edits={edit @draft}
      key={@year}
      on.submit={
        await Server.years.resize(@year, form)
        toasts.show("Saved {@year}.", kind: :success)
      }
    >
      <div class="input">
        <input type="number" aria-label="Issues in {@year}" value={edit @draft} required/>
        <span class="muted">"issues"</span>
      </div>
      <button aria-label="Save {@year}">"Save"</button>
    </form>
    <a class="button" href="/years/{@year}/limits" aria-label="Limits for {@year}">"Limits…"</a>
    if is_next {
      <a class="button" href="/years/{@year}/announce">"Announce…"</a>
    }
    <button
      class="ghost"
      aria-label="Remove {@year}"
      on.click={
        // The year may end while the confirmation is open.
        is_for_good = is_over
        if await dialog.confirm(
          "Remove {@year}?",
          detail: removal_warning(listed, is_for_good),
          accept: "Remove year",
          is_destructive: true,
        ) {
          await Server.years.remove(@decision.seen, is_for_good: is_for_good)
        }
      }
    >
      "Remove"
    </button>
    <LimitList limits={listed.limits}/>
  </li>
}

fn removal_warning(listed: ListedYear, is_over: Bool) -> Text {
  var warning = "Its subjects will move to their other years or be left out, and may crowd out less-supported subjects in other years."
  if not listed.limits.is_empty() { warning += " Its limits will be erased." }
  if is_over {
    warning += " {listed.year} is over, so it can never be opened again."
  }

  warning
}

view NewYearForm(latest: Int?) {
  var this_year = time.date(Clock.now()).year

  // allow(unchecked-edit): the form only suggests the next year, and replaces nothing.
  <form
    class="card"
    on.submit={
      await Server.years.open(form)
      form.reset()
    }
  >
    <h2>"Open a year"</h2>
    <Field
      label="Year"
      name="year"
      type="number"
      value="{max(latest else 0, @this_year) + 1}"
      required
    />
    <Field label="Issues" name="issues" type="number" value="3" required/>
    <button class="primary">"Open year"</button>
  </form>
}
