<svg xmlns="http://www.w3.org/2000/svg" viewBox="0 0 32 32">
  <rect width="32" height="32" rx="8" fill="#f3e3c3"/>
  <path d="M10 19h12l-1 10H11z" fill="#4a3526"/>
  <path d="M15 19v-4C10 15 7 12 7 7c5 0 8 2 9 6 0-6 4-9 10-9 0 6-3 10-9 10v5z" fill="#3d7a3a"/>
</svg>
