<svg xmlns="http://www.w3.org/2000/svg" viewBox="0 0 32 32">
  <rect width="32" height="32" rx="7" fill="#232a5c"/>
  <path d="M5 13a4 5 0 0 0 8 0M18 16h9" fill="none" stroke="#e8bf6a" stroke-width="3" stroke-linecap="round"/>
</svg>
