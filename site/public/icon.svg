<svg xmlns="http://www.w3.org/2000/svg" viewBox="0 0 32 32">
  <rect width="32" height="32" rx="7" fill="#1d5fe0"/>
  <circle cx="9" cy="22" r="4" fill="#fff"/>
  <path d="M9 22v-7a4 4 0 0 1 4-4h8" fill="none" stroke="#fff" stroke-width="3"/>
  <path d="M19 5l9 6-9 6z" fill="#fff"/>
</svg>
