/* One em is the distance between two perforations, so the holes always meet the corners. */
.stamp { position: relative; display: block; width: 12em; height: 15em; font-size: var(--stamp-unit, 11px) }
.stamp:not(.vacant) { filter: drop-shadow(0 1px 1px #0005) drop-shadow(0 3px 4px #0002) }
.paper {
  display: block;
  height: 100%;
  padding: .9em;
  background: #fffdf6;
  mask:
    radial-gradient(circle, transparent .27em, #000 .31em) -.5em -.5em / 1em 1em,
    linear-gradient(#000 0 0) center / calc(100% - 1em) calc(100% - 1em) no-repeat;
}
.print {
  display: flex;
  flex-direction: column;
  height: 100%;
  padding: .65em .7em .7em;
  overflow: hidden;
  outline: 1px solid #fff6;
  outline-offset: -.35em;
  background-image: repeating-radial-gradient(circle at 50% 42%, #fff0 0 .42em, #ffffff14 .42em .52em);
  color: #fffdf6;
  font-family: var(--font-heading);
  print-color-adjust: exact;
}
.corners { display: flex; justify-content: space-between; min-height: 1.2em; font-size: 1.05em; line-height: 1.2 }
.age { font-weight: 700 }
.picture { display: grid; flex: 1; min-height: 0; place-items: center }
.picture :global(svg) { width: 5em; height: 5em; stroke-width: 1 }
.caption { font-size: 1.25em; font-weight: 700; line-height: 1.1; text-align: center; overflow-wrap: anywhere }
.caption.long { font-size: 1em }
.postmark {
  position: absolute;
  top: 2.6em;
  right: -.9em;
  width: 8em;
  height: 4em;
  rotate: -14deg;
  fill: none;
  stroke: #14100c;
  stroke-width: 2.2;
  opacity: .55;
}

.stamp-link { display: block; text-decoration: none; transition: rotate .15s, scale .15s }
.stamp-link:hover { rotate: -1.5deg; scale: 1.03 }

.vacant { display: grid; place-items: center; border: 1.5px dashed var(--input); border-radius: 3px }
.vacant span { color: var(--muted-foreground); font-size: .8125rem }
