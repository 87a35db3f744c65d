<svg xmlns="http://www.w3.org/2000/svg" viewBox="0 0 60 48">
  <path fill="#3b3329" d="M0 0h60v48H0z"/>
  <path fill="#7b5333" d="M0 33h60v15H0z"/>
  <path fill="#e9e0cb" d="M17 33h36l5 15H11z"/>
  <path fill="none" stroke="#7fa0b8" stroke-width="2" d="M15 13q-10 2-2 13"/>
  <path fill="#96b4c8" d="M14 8h13l-3 7q8 10 2 22H14q-6-12 2-22z"/>
  <path fill="#2f5679" d="M11.5 24h17v4h-17z"/>
  <path fill="#dfae1c" d="M37 33q7-10 16-1-7 10-16 1"/>
  <path fill="#f9d733" d="M26 38q10-10 19 1-10 9-19-1"/>
  <path fill="#62853a" d="M45 28q1-8 8-7-1 7-8 7"/>
</svg>
