<svg xmlns="http://www.w3.org/2000/svg" viewBox="0 0 32 32">
  <rect width="32" height="32" rx="7" fill="#0d1726"/>
  <circle cx="16" cy="7.6" r="4" fill="#ffc247"/>
  <circle cx="16" cy="16" r="4" fill="#ff6f61"/>
  <circle cx="16" cy="24.4" r="4" fill="#ff6f61"/>
  <circle cx="7.4" cy="24.4" r="4" fill="#4db5ff"/>
  <circle cx="24.6" cy="24.4" r="4" fill="#2fc98f"/>
</svg>
