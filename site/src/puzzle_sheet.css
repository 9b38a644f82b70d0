.sheet {
  width: min(100%, 210mm);
  margin-inline: auto;
  padding: min(5vw, 16mm);
  background: white;
  box-shadow: 0 2px 16px rgb(40 25 10 / 0.2);
  color: var(--ink);
  text-align: center;
}

h2 { font: 700 2rem var(--font-heading); }
p { max-width: 36rem; margin: 0.5rem auto 1.25rem; }

/* The tray and the lids share one scale, or else the lids wouldn't fit. */
.calendar, .cutouts { --cell: min(24mm, 12vw); }
.cutouts { display: flex; flex-wrap: wrap; gap: 2mm; align-items: center; margin-top: 6mm; }
.sheet :global(.picture), figure { break-inside: avoid; }
.sheet :global(.lid) { filter: none; }
.calendar :global(.shine) { display: none; }

text { fill: var(--ink); text-anchor: middle; }
.day { font: 700 30px var(--font-heading); }
.date { font-size: 13px; }

.answers {
  display: grid;
  grid-template-columns: repeat(auto-fill, minmax(30mm, 1fr));
  gap: 4mm;
  margin-top: 10mm;
  break-before: page;
}

h3 { grid-column: 1 / -1; font: 700 1.4rem var(--font-heading); }
figure { margin: 0; }
figcaption { color: inherit; font-size: 0.75rem; }

@media print {
  .sheet { width: auto; padding: 0; box-shadow: none; }
  .calendar, .cutouts { --cell: 24mm; }
}
