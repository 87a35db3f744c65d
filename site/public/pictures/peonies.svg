<svg xmlns="http://www.w3.org/2000/svg" viewBox="0 0 60 48">
  <path fill="#27403f" d="M0 0h60v48H0z"/>
  <path fill="#6b4a34" d="M0 41h60v7H0z"/>
  <path fill="#5d8a55" d="M30 30Q14 34 9 24q12-2 21 6 9-8 21-6-5 10-21 6"/>
  <path fill="#dfe5e2" d="M25 28h10q5 9-1 16h-8q-6-7-1-16"/>
  <g fill="#e87fae"><circle cx="20" cy="20" r="7.5"/><circle cx="40" cy="20" r="7"/></g>
  <circle cx="30" cy="14" r="8" fill="#fbd9e2"/>
  <g fill="#bf3f7f"><circle cx="19" cy="20" r="3"/><circle cx="41" cy="20" r="3"/><circle cx="30" cy="14" r="2.5"/></g>
</svg>
