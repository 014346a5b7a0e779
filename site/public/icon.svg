<svg xmlns="http://www.w3.org/2000/svg" viewBox="0 0 32 32">
  <rect width="32" height="32" rx="7" fill="#15403a"/>
  <rect x="4" y="22" width="24" height="6" rx="2" fill="#c9753f"/>
  <rect x="7" y="14" width="18" height="6" rx="2" fill="#e39a5c"/>
  <circle cx="16" cy="8" r="4.5" fill="#ffd966"/>
</svg>
