<svg xmlns="http://www.w3.org/2000/svg" viewBox="0 0 32 32">
  <rect width="32" height="32" rx="7" fill="#e6cfa6"/>
  <path d="M5 26l9-3 1-8 7-4" fill="none" stroke="#a87f4e" stroke-width="3.5" stroke-linecap="round" stroke-linejoin="round"/>
  <path d="M17 9l4-5 6 2 1 6-4 4-6-2z" fill="#463f3e"/>
</svg>
