<svg xmlns="http://www.w3.org/2000/svg" viewBox="0 0 32 32" stroke="#33272a" stroke-width="2" stroke-linecap="round">
  <path d="M16 9V5"/>
  <circle cx="16" cy="4" r="2.5" fill="#e5533f"/>
  <rect x="3" y="9" width="26" height="21" rx="6" fill="#6fcbb8"/>
  <path d="M11 16v2M21 16v2M12 23q4 4 8 0" fill="none" stroke-width="2.5"/>
</svg>
