// The words and marks for a year's limits.
import ../../src/subjects { Theme }
import ../../src/years { Limits }
import ./themes

// Draws nothing if there are none.
pub view LimitList(limits: Limits) {
  if limits.is_empty() { return }

  <p class="limits">
    <span class="muted">"Limits:"</span>
    for theme in Theme.all {
      most = limits.get(theme) else continue
      " " <span class="badge">"{themes.look(theme).label} {most}"</span>
    }
  </p>
}
