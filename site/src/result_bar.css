.result {
  display: flex;
  flex-wrap: wrap;
  gap: 0.5rem 1.5rem;
  align-items: center;
  min-height: 5rem;
  padding: 0.5rem 1.25rem;
  border: 2px dashed light-dark(var(--pulp), #4a3e31);
  border-radius: 18px;
  transition: background 0.4s;
}

.won { border: 2px solid #3fae62; background: light-dark(#e3f5e4, #16301e); }
hgroup { flex: 1 1 18rem; }
h2 { margin: 0; font: 700 1.4rem var(--font-heading); }
button { text-align: start; }

/* This is wide enough for either of its buttons, and stays so when it has neither. */
.onward { display: flex; width: 12em; }
