/* A picture fills its place, unless --cell is set, which draws everything to one scale. */
.picture {
  --true-width: calc(var(--cell) * var(--cells-across));
  display: block;
  width: var(--true-width, min(100%, var(--picture-height) * var(--aspect)));
  max-width: none;
  flex: none;
  margin-inline: auto;
  overflow: visible;
  user-select: none;
  -webkit-tap-highlight-color: transparent;
}

.carton rect { fill: var(--pulp); stroke: var(--pulp-dark); stroke-width: 3; }
.cup { fill: var(--pulp-dark); }
.post { fill: var(--pulp-light); }

.reach { fill: transparent; }
.shadow { fill: rgb(40 25 10 / 0.25); translate: 3px 5px; }
.shell-color { fill: var(--shell, #fff6e6); transition: fill 0.2s; }
.shine { fill: white; opacity: 0.55; }

.ring { fill: none; stroke: var(--ink); stroke-width: 5; pointer-events: none; }

/* No lid is green or red, since those colors are the eggs' verdicts. */
.color-0 { --lid: #f6bd3f; }
.color-1 { --lid: #6fa8e8; }
.color-2 { --lid: #b996e6; }
.color-3 { --lid: #f59f6b; }
.color-4 { --lid: #6fd0dc; }
.color-5 { --lid: #f0a6cc; }

.lid { filter: drop-shadow(0 3px 2px rgb(40 25 10 / 0.3)); }
.card-face, .lid text { transition: transform var(--slide, 0s) ease-in-out; }

.card-face path {
  fill: var(--lid);
  fill-rule: evenodd;
  stroke: color-mix(in oklab, var(--lid), black 35%);
  stroke-width: 3;
}

.card-face circle { fill: white; opacity: 0.25; }

.lid text {
  fill: var(--ink);
  font: 700 36px var(--font-heading);
  text-anchor: middle;
  dominant-baseline: central;
}

.scrap .card-face path { fill-opacity: 0.45; stroke: var(--ink); stroke-dasharray: 10 9; }

@media (prefers-reduced-motion: reduce) {
  .card-face, .lid text { transition: none; }
}
