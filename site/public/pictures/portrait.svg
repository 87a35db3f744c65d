<svg xmlns="http://www.w3.org/2000/svg" viewBox="0 0 60 48">
  <path fill="#28302a" d="M0 0h60v48H0z"/>
  <circle cx="28" cy="20" r="20" fill="#3d4636"/>
  <path fill="#b92f3e" d="M11 48q1-16 19-16t19 16z"/>
  <path fill="#e2b48e" d="M27 25h6v7l5 2q-8 9-16 0l5-2z"/>
  <circle cx="30" cy="7" r="4.5" fill="#5b3420"/>
  <ellipse cx="30" cy="17" rx="9.5" ry="9" fill="#6b3e24"/>
  <path fill="#f2cda9" d="M23 18q5-1 7-6 2 5 7 6 0 11-7 11t-7-11"/>
  <path stroke="#4a2a1c" stroke-linecap="round" d="M26.5 20h1.2m4.6 0h1.2"/>
  <path stroke="#b92f3e" stroke-linecap="round" d="M29 25h2"/>
  <path fill="none" stroke="#fff6e4" stroke-width="1.5" d="M21.5 34q8.5 9.5 17 0"/>
</svg>
