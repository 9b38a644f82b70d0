<svg xmlns="http://www.w3.org/2000/svg" viewBox="-40 -40 80 80">
  <path d="M0-37C17-37 30-12 30 7A30 30 0 0 1-30 7C-30-12-17-37 0-37Z" fill="#3fae62"/>
  <path d="M-12 6l9 9l16-19" fill="none" stroke="#fff" stroke-width="7" stroke-linecap="round" stroke-linejoin="round"/>
</svg>
