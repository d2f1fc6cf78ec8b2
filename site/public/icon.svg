<svg xmlns="http://www.w3.org/2000/svg" viewBox="0 0 32 32">
  <rect width="32" height="32" rx="6" fill="#211f1d"/>
  <path d="M6 3h6L9 10H3zm11 0h6l-3 7h-6zm11 0h1v7h-4z" fill="#f6f1e7"/>
  <circle cx="8" cy="21" r="3.5" fill="#e09a1b"/>
  <circle cx="16" cy="21" r="3.5" fill="#3f9b52"/>
  <circle cx="24" cy="21" r="3.5" fill="#3b7fd1"/>
</svg>
