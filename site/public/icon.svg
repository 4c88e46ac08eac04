<svg xmlns="http://www.w3.org/2000/svg" viewBox="0 0 32 32">
  <circle cx="16" cy="16" r="16" fill="#e9bf6b"/>
  <rect x="12" y="6" width="8" height="13" rx="4" fill="#10213d"/>
  <path d="M9 15a7 7 0 0 0 14 0M16 22v4" fill="none" stroke="#10213d" stroke-width="2" stroke-linecap="round"/>
</svg>
