<svg xmlns="http://www.w3.org/2000/svg" viewBox="-16 -16 32 32">
  <rect x="-16" y="-16" width="32" height="32" rx="7" fill="#17325f"/>
  <g fill="none" stroke="#f6faff" stroke-width="2" stroke-linecap="round">
    <path id="arms" d="M-12 0H12M9-3.5 7 0 9 3.5M-9-3.5-7 0-9 3.5"/>
    <use href="#arms" transform="rotate(60)"/>
    <use href="#arms" transform="rotate(120)"/>
  </g>
</svg>
