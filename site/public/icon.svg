<svg xmlns="http://www.w3.org/2000/svg" viewBox="0 0 32 32">
  <circle cx="16" cy="16" r="16" fill="#62a5d6"/>
  <circle cx="16" cy="16" r="11" fill="#e08f45"/>
  <circle cx="16" cy="16" r="6" fill="#15120f"/>
</svg>
