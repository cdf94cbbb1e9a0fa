<svg xmlns="http://www.w3.org/2000/svg" viewBox="0 0 32 32">
  <rect width="32" height="32" rx="7" fill="#131c2b"/>
  <path d="M16 7v9M10.5 10.5a8 8 0 1 0 11 0" fill="none" stroke="#ffc14d" stroke-width="3" stroke-linecap="round"/>
</svg>
