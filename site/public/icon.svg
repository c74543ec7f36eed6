<svg xmlns="http://www.w3.org/2000/svg" viewBox="0 0 32 32">
  <circle cx="16" cy="16" r="14.5" fill="#14262e" stroke="#f06f5a" stroke-width="3"/>
  <path d="M16 16a3 3 0 0 1 6 0a6 6 0 0 1-12 0a8 8 0 0 1 12-7" fill="none" stroke="#fbf3df" stroke-width="3.5" stroke-linecap="round"/>
</svg>
