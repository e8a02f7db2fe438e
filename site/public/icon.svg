<svg xmlns="http://www.w3.org/2000/svg" viewBox="0 0 32 32">
  <circle cx="16" cy="16" r="14" fill="#1b1d24" stroke="#ff7b4a" stroke-width="3"/>
  <circle cx="11" cy="13" r="2.4" fill="#ffd23f"/>
  <circle cx="17.5" cy="10.5" r="2.4" fill="#ffd23f"/>
</svg>
