.play { display: grid; gap: 0.6rem; text-align: center; }
.row { justify-content: center; }
h2 { margin: 0; font: 700 1.4rem / 1 var(--font-heading); }
h2 > :global(.steady) { align-items: center; }

/* Room is kept for Today, so that neither the arrows nor the table move when it comes and goes. */
.days {
  display: grid;
  grid-template-columns: 4.5rem auto minmax(0, 15rem) auto 4.5rem;
  gap: 0.25rem;
  align-items: center;
  justify-content: center;
  min-height: 2.25rem;
}

.days > :first-child { grid-column: -5; }

@media (max-width: 34rem) {
  .days { grid-template-columns: auto minmax(0, 12rem) auto 4rem; }
  h2 { font-size: 1.1rem; }
}
