#nudge { display: grid; gap: 0.25rem; border-radius: var(--radius); }
.row { --gap: 0.5rem; justify-content: center; }
p { margin: 0; }
p > span { display: inline-block; }

/* This is room for the longest offer. */
#nudge.roomy { grid-template-rows: 1fr 2rem; }
#nudge.roomy > #nudge-status { min-height: 4lh; line-height: 1.35; }
