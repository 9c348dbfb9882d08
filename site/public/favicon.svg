<svg xmlns="http://www.w3.org/2000/svg" viewBox="-18 -64 48 48" stroke="#33201c" stroke-width="2" stroke-linecap="round">
  <path d="M-13 -10q-5 -22 2 -36q2 -16 16 -14q14 3 11 20q5 24 -10 34z" fill="#e0402f"/>
  <circle cx="7" cy="-48" r="6" fill="#fff" stroke="none"/>
  <path d="M8 -49v1" stroke-width="3.5"/>
  <path d="M14 -53q15 0 12 17q-4 -6 -12 -6z" fill="#f8e7bd"/>
</svg>
