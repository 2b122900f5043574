<svg xmlns="http://www.w3.org/2000/svg" viewBox="0 0 32 32" stroke="#1d1726" stroke-linejoin="round">
  <path d="M5 1l12 8-8 3z" fill="#e0d3ae"/>
  <path d="M9 12l8-3 5 8 9 2-1 8-20 3-7-9z" fill="#7fa35c"/>
  <path d="M9 12l13 5-12 13z" fill="#20c59c"/>
  <circle cx="13.5" cy="19" r="3.2" fill="#f2b134"/>
</svg>
