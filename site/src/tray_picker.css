.trays {
  --picture-height: 2.5rem;
  display: flex;
  gap: 0.5rem;
  margin: -4px;
  padding: 4px;
  overflow-x: auto;
}

button {
  display: grid;
  flex: 1 0 11rem;
  grid-template-columns: 3.5rem 1fr;
  gap: 0 0.6rem;
  align-items: center;
  padding: 0.4rem 0.5rem;
  border: 2px solid transparent;
  border-radius: 14px;
  text-align: start;
  white-space: nowrap;
}

button:hover { background: var(--card); }
button[aria-pressed="true"] { border-color: var(--primary-text); background: var(--card); }
button :global(.picture) { grid-row: span 2; }
small { display: flex; gap: 0.2rem; align-items: center; font-size: 0.8rem; }
.star { fill: #f6bd3f; color: #b07c10; }
