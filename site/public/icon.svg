<svg xmlns="http://www.w3.org/2000/svg" viewBox="0 0 32 32">
  <rect width="32" height="32" rx="7" fill="#a8431f"/>
  <path d="M16 26V7M15 26c0-6-2-11-7-14M17 26c0-6 2-11 7-14" fill="none" stroke="#fdf3d9" stroke-width="2.6" stroke-linecap="round"/>
</svg>
