<svg xmlns="http://www.w3.org/2000/svg" viewBox="0 0 32 32" fill="none" stroke-width="3" stroke-linecap="round">
  <rect width="32" height="32" rx="7" fill="#0f5a8a"/>
  <path d="M5 12q3.7-8 7.3 0t7.4 0 7.3 0" stroke="#fff"/>
  <path d="M5 25c7 0 7-5 11-5s4 5 11 5" stroke="#f5a454"/>
</svg>
