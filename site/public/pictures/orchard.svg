<svg xmlns="http://www.w3.org/2000/svg" viewBox="0 0 60 48">
  <path fill="#bfe0e6" d="M0 0h60v48H0z"/>
  <path fill="#9dbf68" d="M0 28q28-8 60-1v21H0z"/>
  <path fill="#5c9748" d="M0 38q34-8 60 0v10H0z"/>
  <path fill="none" stroke="#57402c" stroke-width="2.5" d="M20 42q2-10-1-20m2 10 6-9m19 12V22"/>
  <g fill="#f2bfcb"><circle cx="12" cy="20" r="7"/><circle cx="28" cy="18" r="7"/><circle cx="47" cy="20" r="7"/></g>
  <g fill="#fff2f0"><circle cx="19" cy="14" r="8"/><circle cx="44" cy="17" r="4.5"/><circle cx="11" cy="42" r="1"/><circle cx="31" cy="43" r="1"/><circle cx="41" cy="40" r="1"/></g>
</svg>
