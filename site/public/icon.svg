<svg xmlns="http://www.w3.org/2000/svg" viewBox="-20 -20 40 40">
  <rect x="-20" y="-20" width="40" height="40" rx="9" fill="#62a450"/>
  <path d="M-8 6v8M5 6v8" stroke="#322c2b" stroke-width="3" stroke-linecap="round"/>
  <path d="M-14 3a5 5 0 0 1 0-9a6 6 0 0 1 8-5a6 6 0 0 1 10 0a6 6 0 0 1 7 7a6 6 0 0 1-2 11a6 6 0 0 1-9 2a6 6 0 0 1-9-1a4 4 0 0 1-5-5z" fill="#fffdf5"/>
  <path d="M8-7q5-5 9 0q2 6-1 10q-2 2-5 0q-4-4-3-10z" fill="#322c2b"/>
</svg>
