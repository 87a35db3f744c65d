<svg xmlns="http://www.w3.org/2000/svg" viewBox="0 0 140 72" preserveAspectRatio="none">
  <path fill="#6f4a27" d="M18 30h5v34h-5zm99 0h5v34h-5z"/>
  <path fill="#c79a62" d="M14 0h112l14 28H0z"/>
  <path fill="#9a6b3b" d="M0 28h140v7h-6v37h-7V35H13v37H6V35H0z"/>
</svg>
