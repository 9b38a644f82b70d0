.play { display: grid; gap: 0.6rem; text-align: center; }
.row { justify-content: center; }
h2 { min-width: 13rem; margin: 0; font: 700 1.4rem var(--font-heading); }

/* The table mustn't move under a finger when the message above it grows or shrinks. */
@media (max-width: 56rem) {
  [role="status"] { min-height: 2lh; }
}
