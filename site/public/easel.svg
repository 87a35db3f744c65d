<svg xmlns="http://www.w3.org/2000/svg" viewBox="0 0 64 110" fill="none" stroke-linecap="round">
  <path stroke="#6f4a27" stroke-width="3" d="M32 2v100"/>
  <path stroke="#9a6b3b" stroke-width="4" d="M29 8 12 108M35 8l17 100M17 86h30M4 62h56"/>
</svg>
