<svg xmlns="http://www.w3.org/2000/svg" viewBox="0 0 32 32">
  <rect width="32" height="32" rx="7" fill="#9c2f3b"/>
  <path d="M16 8C16 16 7 12 7 22M16 8V22M16 8C16 16 25 12 25 22M3 27H29" fill="none" stroke="#fbf3e2" stroke-width="2.4" stroke-linecap="round"/>
  <circle cx="16" cy="8" r="3.6" fill="#f0bc4a"/>
</svg>
