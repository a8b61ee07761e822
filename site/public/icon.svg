<svg xmlns="http://www.w3.org/2000/svg" viewBox="0 0 32 32">
  <rect x="5" y="1" width="22" height="30" rx="4" fill="#07080a" stroke="#f5c171" stroke-width="2"/>
  <path d="M9 16q3.5-12 7 0t7 0" fill="none" stroke="#f5c171" stroke-width="2.5" stroke-linecap="round"/>
</svg>
