@import "stet/look";

/* Pillar-box red, on the warm paper of a stamp album. */
@palette { color: #a82a2f; gray: warm }

:root {
  --font-heading: "Iowan Old Style", "Palatino Linotype", Palatino, Georgia, "Liberation Serif", serif;
  --album: color-mix(in srgb, #b08d4a 15%, var(--background));
}

h2, h3 { font-family: var(--font-heading) }
h2 { font-size: 1.25rem }

dialog :is(h2, p) { overflow-wrap: anywhere }

.short-form { max-width: 28rem }

.welcome { display: grid; justify-items: center; gap: 2rem; padding-top: 3rem }
.fan { --stamp-unit: 9px; display: flex; gap: .25rem }
.fan > :first-child { rotate: -7deg; translate: 0 .6rem }
.fan > :last-child { rotate: 7deg; translate: 0 .6rem }
.sign-in { width: 100%; max-width: 24rem; margin-inline: auto }
.signed-out { visibility: hidden }
.sign-in-again { width: 26rem; border: 0; background: none; box-shadow: none }
.sign-in-again[open] { display: grid; gap: 1rem }
.sign-in-again > .row { order: -1 }
.sign-in-again::backdrop { background: var(--background) }

/* A year's stamps, mounted in a row as they would be in an album. */
.strip {
  display: grid;
  grid-template-columns: 7.5rem minmax(0, 1fr);
  gap: 1rem;
  padding: 1.1rem 1.25rem;
  border-radius: var(--radius);
  background: var(--album);
  break-inside: avoid;
}
.strip > header { display: flex; flex-direction: column; align-items: start; justify-content: start; gap: .35rem; margin: 0 }
.strip > header h2 { flex: none; font-size: 2.25rem; line-height: 1 }
.stamps { display: flex; flex-wrap: wrap; gap: 1rem; margin: 0; padding: 0; list-style: none }
.stamps > li { margin: 0 }

@media (width < 40rem) {
  .strip { --stamp-unit: 8px; grid-template-columns: minmax(0, 1fr); padding: 1rem }
  .strip > header { flex-flow: row wrap; align-items: baseline; gap: .5rem .75rem }
  .stamps { gap: .75rem }
}
