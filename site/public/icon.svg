<svg xmlns="http://www.w3.org/2000/svg" viewBox="0 0 32 32">
  <rect width="32" height="32" rx="7" fill="#f3c877"/>
  <path d="M7 28V5M14 28V9M21 28V16M4 23H24" stroke="#1d1a2b" stroke-width="3" stroke-linecap="round"/>
  <circle cx="24" cy="8" r="4.5" fill="#dd3327"/>
</svg>
