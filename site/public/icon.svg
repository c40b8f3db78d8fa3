<svg xmlns="http://www.w3.org/2000/svg" viewBox="0 0 32 32">
  <rect width="32" height="32" rx="7" fill="#0b7a75"/>
  <path d="M7 11v10M12 11v10" stroke="#fff" stroke-width="3" stroke-linecap="round"/>
  <path d="M17 6v20" stroke="#ffc857" stroke-width="2" stroke-linecap="round"/>
  <rect x="21" y="11" width="6" height="10" rx="3" fill="none" stroke="#fff" stroke-width="2"/>
</svg>
