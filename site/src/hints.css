.hints { --cell: 0.9rem; display: flex; flex-wrap: wrap; gap: 0.5rem; align-items: center; }
.hints :global(.lid text) { visibility: hidden; }
button { text-align: start; }
