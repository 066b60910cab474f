<svg xmlns="http://www.w3.org/2000/svg" viewBox="0 0 32 32">
  <rect width="32" height="32" rx="7" fill="#9a4a26"/>
  <path fill="#f7f3ea" d="M3 26 13 6 19 17 22 13 29 26Z"/>
</svg>
