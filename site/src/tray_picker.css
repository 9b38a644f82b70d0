.trays {
  --picture-height: 2.5rem;
  display: flex;
  gap: 0.5rem;
}

button {
  display: grid;
  flex: 1;
  min-width: 0;
  grid-template-columns: 3.5rem 1fr;
  gap: 0 0.6rem;
  align-items: center;
  padding: 0.4rem 0.5rem;
  border: 2px solid transparent;
  border-radius: 14px;
  text-align: start;
  white-space: nowrap;
}

button:hover { background: var(--card); }
button[aria-pressed="true"] { border-color: var(--primary-text); background: var(--card); }
button :global(.picture) { grid-row: span 2; }
small { display: flex; gap: 0.2rem; align-items: center; font-size: 0.8rem; }
.star { fill: #f6bd3f; color: #b07c10; }

/* On a small screen all six still fit across, with just their names and stars. */
@media (max-width: 75rem) {
  .trays { gap: 0; }
  small { justify-content: center; }
  button { position: relative; grid-template-columns: 100%; padding: 0.3rem 0.15rem; text-align: center; }
  button :global(.picture) { grid-row: auto; height: var(--picture-height); }
}

@media (max-width: 46rem) {
  strong { font-size: 0.75rem; }
  small > span { display: none; }
  .star { position: absolute; top: 0; right: 0; }
}
