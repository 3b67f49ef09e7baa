<svg xmlns="http://www.w3.org/2000/svg" viewBox="0 0 32 32" fill="none" stroke-width="2" stroke-linecap="round">
  <rect width="32" height="32" rx="8" fill="#1b3048"/>
  <path stroke="#58b7e8" d="M6 8v5q0 13 10 13t10-13v-5"/>
  <path stroke="#f08fb4" d="M10 8v4q0 10 6 10t6-10v-4"/>
  <path stroke="#62cf9b" d="M14 8v4q0 6 2 6t2-6v-4"/>
</svg>
