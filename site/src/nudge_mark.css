/* Only ink and white are used, each beside the other, so a mark shows on any color. */
.nudge-mark { pointer-events: none; }
.halo { fill: none; stroke: white; stroke-width: 9; }
.dashes { fill: none; stroke: var(--ink); stroke-width: 5; stroke-dasharray: 1.2 0.8; }
.tag { fill: var(--ink); stroke: white; stroke-width: 3; }
.bare { fill: white; }
text { fill: white; font: 700 27px var(--font-heading); text-anchor: middle; dominant-baseline: central; }
