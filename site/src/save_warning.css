p {
  position: fixed;
  inset: auto 1rem 1rem;
  width: fit-content;
  margin: 0 auto;
  padding: 0.75rem 1rem;
  border-radius: 1rem;
  background: var(--foreground);
  color: var(--background);
}

button { margin-inline-start: 0.5rem; color: inherit; text-decoration: underline; }

@media print {
  p { display: none; }
}
