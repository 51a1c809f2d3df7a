<svg xmlns="http://www.w3.org/2000/svg" viewBox="0 0 32 32">
  <rect width="32" height="32" rx="7" fill="#141b35"/>
  <path d="M13 4l6 16" stroke="#e9eefc" stroke-width="2" stroke-linecap="round"/>
  <circle cx="19.5" cy="21.5" r="6" fill="#ffc454"/>
</svg>
