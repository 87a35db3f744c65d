<svg xmlns="http://www.w3.org/2000/svg" viewBox="0 0 60 48">
  <path fill="#f0e7d2" d="M0 0h60v48H0z"/>
  <path fill="#148c8c" d="M6 6h26v30H6z"/>
  <circle cx="38" cy="18" r="11" fill="#eab230"/>
  <path fill="#cf4a35" d="m22 43 16-22 16 22z"/>
  <path stroke="#26221f" stroke-width="2" d="m4 42 52-32"/>
</svg>
