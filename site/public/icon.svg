<svg xmlns="http://www.w3.org/2000/svg" viewBox="0 0 32 32">
  <rect width="32" height="32" rx="7" fill="#0a5c41"/>
  <path d="M16 5v22" stroke="white" stroke-width="3" stroke-linecap="round"/>
  <path d="M6 9h17l5 4.5-5 4.5H6z" fill="#ffd84d"/>
</svg>
