<svg xmlns="http://www.w3.org/2000/svg" viewBox="0 0 60 48">
  <path fill="#302f68" d="M0 0h60v48H0z"/>
  <circle cx="37" cy="14" r="11" fill="#4b4889"/>
  <circle cx="37" cy="14" r="5.5" fill="#fbf0c2"/>
  <path fill="#464a8e" d="M0 31h60v17H0z"/>
  <path fill="#171a3a" d="M0 34V20q3-18 7 0 4-14 7 6 12 0 20 4 12-1 17-6 5-7 9-2v12l-25-2z"/>
  <path stroke="#fbf0c2" stroke-linecap="round" d="M34 35h6m-9 3h11m-8 3h9m-11 3h6"/>
</svg>
