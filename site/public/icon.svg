<svg xmlns="http://www.w3.org/2000/svg" viewBox="0 0 32 32" fill="none" stroke-linecap="round">
  <path d="M6 26V8h20" stroke="#d98f3c" stroke-width="10"/>
  <path d="M4 24l4-3M4 17l4-3M14 10l3-4M21 10l3-4" stroke="#fbe2a8" stroke-width="2"/>
</svg>
