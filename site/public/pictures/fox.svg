<svg xmlns="http://www.w3.org/2000/svg" viewBox="0 0 60 48">
  <path fill="#b7c5cd" d="M0 0h60v48H0z"/>
  <path stroke="#7d8a90" stroke-width="2" d="M7 0v32m8-32v30M53 0v32"/>
  <path fill="#f8f6f0" d="M0 31q30-7 60 0v17H0z"/>
  <path fill="#c4541a" d="M33 42Q12 45 9 31q12-1 20 7z"/>
  <path fill="#dd6c22" d="M25 42q0-14 8-20L30 8l6 5h4l6-5-1 13q2 10-1 21z"/>
  <path fill="#fffaf0" d="m31 19 7 5 8-5q-1 10-7 16-6-6-8-16M9 31q4 0 7 1l-3 6q-3-3-4-7"/>
  <g fill="#2d211b"><circle cx="35" cy="18" r=".9"/><circle cx="41.5" cy="18" r=".9"/><circle cx="38.2" cy="24" r="1.2"/></g>
</svg>
