.play-table {
  --picture-height: max(20rem, 100dvh - 22rem);
  --slide: 0.12s;
  --wanted: #8f5a2f;
}

.play-table :global(.picture) {
  background: light-dark(#efe3cd, #2b231c);
  transition: background 0.4s;
  touch-action: none;
  cursor: grab;
}

.packed :global(.picture) { background: light-dark(#d5efd7, #16301e); box-shadow: 0 0 0 2px #3fae62; }

/* A lid that's picked up moves to the front, and a touch that had begun on it could be lost. */
g { pointer-events: none; }

.wanted { --shell: var(--wanted); }
.packed .wanted { --shell: #3fae62; }
.badge-star { fill: white; }
.hollow-star { fill: none; stroke: white; stroke-width: 5; stroke-linejoin: round; }
.hollow-star .border { stroke: var(--wanted); stroke-width: 11; }

.play-table:not(.packed) .in-hand :global(path) { stroke: var(--ink); stroke-width: 6; }

/* Lids can go anywhere on the table, so the list of keys has a line of its own below it. */
.keys { position: static; padding: 0.4rem 0 0; background: none; color: inherit; }
