.steady { display: grid; }
.steady > * { grid-area: 1 / 1; }
[data-unseen]::before { content: attr(data-unseen); visibility: hidden; }
