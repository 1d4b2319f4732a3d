// The words and marks for a year's limits.
import ../../src/subjects { Theme }
import ../../src/years { Limits, ThemeLimit }
import ./themes

// As in "limit of 2 Nature subjects".
pub fn limit_in_words(limit: ThemeLimit) -> Text {
  label = themes.look(limit.theme).label
  "limit of {limit.most.with_noun("{label} subject", "{label} subjects")}"
}

// The sentence that follows a move out of this year, if a limit forced it.
pub view ForcedBy(limit: ThemeLimit?, year: Int?) {
  if limit is some(reached) and year is some(from) {
    " It had to leave {from} because of that year's {limit_in_words(reached)}."
  }
}

// The sentence that follows a loss in an announced year, if the loser met a limit.
pub view LimitMet(limit: ThemeLimit?) {
  if limit is some(reached) {
    " Its theme had reached that year's {limit_in_words(reached)}."
  }
}

// Draws nothing if there are none.
pub view LimitList(limits: Limits) {
  if limits.is_empty() { return }

  <p class="limits">
    <span class="muted">"Limits:"</span>
    for theme in Theme.all {
      most = limits.get(theme) else continue
      " " <span class="badge">"{themes.look(theme).label} {most}"</span>
    }
  </p>
}
