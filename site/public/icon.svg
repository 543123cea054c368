<svg xmlns="http://www.w3.org/2000/svg" viewBox="0 0 32 32">
  <rect width="32" height="32" rx="8" fill="#0c2230"/>
  <path d="M7 23Q8 13 16 7Q24 13 25 23Q16 27 7 23" fill="none" stroke="#5fe3f0" stroke-width="2"/>
  <g fill="#ffc857"><circle cx="7" cy="23" r="3"/><circle cx="16" cy="7" r="3"/><circle cx="25" cy="23" r="3"/></g>
</svg>
