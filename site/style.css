@import "stet/look";

@palette { color: #a8551c; gray: warm }

:root {
  background: light-dark(#f8f1e4, #1c1713);
  --radius: 12px;
  --font-heading: "Iowan Old Style", "Palatino Linotype", Palatino, Georgia, serif;
  --picture-height: 19rem;

  /* The pictures are of real things, so they keep their colors in the dark. */
  --ink: #35261a;
  --pulp: #d5c7b0;
  --pulp-dark: #b9a88c;
  --pulp-light: #e6dbc8;
}

body { background: none; }

.screen {
  display: grid;
  gap: 1rem;
  align-content: start;
  max-width: 80rem;
  margin-inline: auto;
  padding: 1.25rem clamp(0.75rem, 3vw, 2rem) 2rem;
}

.screen > header { display: flex; flex-wrap: wrap; gap: 0.75rem 2rem; align-items: center; justify-content: space-between; }

h1 { font-size: clamp(1.75rem, 4vw, 2.4rem); }

/* The panels share their rows, so that the trays line up. */
.panels {
  display: grid;
  grid-template-columns: repeat(3, minmax(0, 1fr));
  gap: 0.5rem 1rem;
  counter-reset: step;
}

.panel {
  display: grid;
  grid-row: span 5;
  grid-template-rows: subgrid;
  grid-template-columns: minmax(0, 1fr);
  gap: 0.5rem;
  align-items: start;
  padding: 1rem 1.25rem 0.75rem;
  border: 1px solid var(--border);
  border-radius: 18px;
  background: var(--card);
}

.panel h2 { margin: 0; font: 700 1.4rem var(--font-heading); }

.panel h2::before {
  counter-increment: step;
  content: counter(step) ". " / "";
  color: var(--primary-text);
}

.panel .muted { font-size: 0.875rem; }
.panel [role="status"] { min-height: 2lh; text-align: center; text-wrap: balance; }
.panel > .row { --gap: 0.25rem; justify-content: center; }

/* On a narrow phone, "Cut from this layout" is wider than its panel. */
.panel > .row > button { max-width: 100%; white-space: normal; }

/* This line comes first, or the first offer would push Clear to where "Nudge me" was pressed. */
.asking { display: flex; flex-basis: 100%; gap: 0.5rem; align-items: center; justify-content: center; }

/* Whatever there is to say of a nudge takes the place of the cut's summary. */
.below-board { display: grid; }
.below-board > * { grid-area: 1 / 1; }
.below-board:has(#nudge p) > #cutting-status { visibility: hidden; }

/* A board's cursor and its list of keys only show for someone who's using the keyboard. */
.board { position: relative; }
.picture { border-radius: 1.5rem; }
.picture:not(:focus-visible) { outline: none; }
.picture:not(:focus-visible) .cursor, .picture:not(:focus-visible) ~ .keys { opacity: 0; }

.keys {
  position: absolute;
  inset: auto 0 calc(100% + 0.4rem);
  padding: 0.6rem;
  border-radius: var(--radius);
  background: var(--foreground);
  color: var(--background);
  font-size: 0.875rem;
  text-align: center;
  pointer-events: none;
}

#cutting-board { touch-action: none; cursor: crosshair; }
#verdict-board .egg { cursor: pointer; }
#packing-board { --slide: 0.4s; }

/* When every egg is green, a hop runs across the tray. */
@keyframes hop { 40% { translate: 0 -18px; } }

@media (prefers-reduced-motion: no-preference) {
  .cheering .egg { animation: hop 0.5s calc(var(--wave) * 70ms) ease-in-out; }
}

.green { --shell: #3fae62; }
.red { --shell: #dc4a3d; }
.undecided { --shell: #fff6e6; }

.sign { fill: none; stroke: white; stroke-width: 7; stroke-linecap: round; stroke-linejoin: round; }
.undecided .sign { stroke: var(--pulp-dark); }

.panel > .legend { --gap: 0.25rem 1rem; align-self: center; padding: 0; list-style: none; }

.legend li::before {
  content: "";
  display: inline-block;
  width: 0.75em;
  height: 0.95em;
  margin-right: 0.4em;
  border: 1px solid var(--pulp-dark);
  border-radius: 50% / 60% 60% 40% 40%;
  background: var(--shell);
  vertical-align: -0.1em;
}

/* The stamp keeps to the half of the tray that the spare egg isn't in. */
.stamp {
  position: absolute;
  top: 19%;
  left: 50%;
  translate: -50% -50%;
  rotate: -5deg;
  padding: 0.15em 0.7em;
  border: 3px solid;
  border-radius: 8px;
  background: #fff8f0;
  color: #b42f23;
  font: 700 clamp(0.9rem, 2vw, 1.5rem) var(--font-heading);
  white-space: nowrap;
}

.stamp.low { top: 81%; }

@media (max-width: 56rem), (max-width: 64rem) and (max-height: 30rem) {
  .panels { grid-template-columns: repeat(2, minmax(0, 1fr)); gap: 0.5rem; }
  .panel { padding: 0.75rem 0.6rem 0.5rem; }
  .panel h2 { font-size: 1.05rem; }
  .cutting { grid-column: span 2; }
  .panel:not(.cutting) { grid-row: span 4; }
  .panel:not(.cutting) > p.muted { display: none; }
  .panel [role="status"] { font-size: 0.875rem; }
}

/* On a sideways phone the offer goes beside the board. The board is about half the window's height,
   and ends level with "Nudge me", so it's all in sight whenever that's in the window's lower half. */
@media (max-width: 64rem) and (max-height: 30rem) and (orientation: landscape) {
  .cutting {
    --picture-height: max(10.5rem, 50svh + 0.5rem);
    grid-template: auto auto 1fr auto auto / minmax(0, 3fr) minmax(0, 4fr);
  }

  .cutting > :is(h2, .muted) { grid-column: span 2; }
  .cutting > .board { grid-row: span 2; }
  .cutting > .row { display: grid; grid-area: 4 / 2 / span 2; grid-template: subgrid / repeat(3, auto); }
  .asking { grid-column: span 3; }
}

.print-controls { --gap: 1.5rem; justify-content: center; margin-bottom: 1rem; }

@media screen {
  .showing-screen .on-paper, .showing-paper .on-screen { display: none; }
}

@page { margin: 14mm; }

@media print {
  :root { background: white; }
  .screen { display: block; padding: 0; }
  .screen:has(.sheet) > header, .on-screen, .print-controls, [role="tablist"] { display: none; }
}
