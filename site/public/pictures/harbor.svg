<svg xmlns="http://www.w3.org/2000/svg" viewBox="0 0 60 48">
  <path fill="#a9cfe0" d="M0 0h60v30H0z"/>
  <path fill="#f3e3bd" d="M0 17q14-7 28-2t32-3v18H0z"/>
  <circle cx="10" cy="19" r="4" fill="#fff8e2"/>
  <path fill="#2d6f95" d="M0 29h60v19H0z"/>
  <path fill="#6a5c4c" d="M41 27h19v6H39z"/>
  <path fill="#fbf6ea" d="m50 13h4l1 14h-6z"/>
  <path fill="#b8452f" d="m49 13 3-4 3 4zM25 8v25H13z"/>
  <path fill="#fff8e6" d="M27 6q9 13 9 27h-9z"/>
  <path fill="#33261f" d="M12 35h26l-4 5H16z"/>
  <path stroke="#b9dbe6" stroke-linecap="round" d="M3 34h6m9 9h14m10-5h10m-6 6h10M4 42h7"/>
</svg>
