<svg xmlns="http://www.w3.org/2000/svg" viewBox="0 0 32 32">
  <circle cx="16" cy="16" r="14.5" fill="#2a0d07" stroke="#f2470c" stroke-width="2"/>
  <path d="M15 17 12 2M15 17l14 4M15 17 6 27" stroke="#ffcf56" stroke-width="3" stroke-linecap="round"/>
</svg>
