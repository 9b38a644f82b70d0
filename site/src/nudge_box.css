#nudge { display: grid; grid-template-rows: 1fr auto; gap: 0.25rem; border-radius: var(--radius); }
#nudge:focus-visible { outline: 2px solid var(--primary-text); outline-offset: 2px; }
.row { --gap: 0.5rem; justify-content: center; }
p { margin: 0; }
p > span { display: inline-block; }

/* There's always room for an offer's words, so its buttons come no lower than "Nudge me" was. */
#nudge-status { min-height: 4lh; font-size: 0.875rem; line-height: 1.35; }
