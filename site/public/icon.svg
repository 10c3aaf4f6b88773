<svg xmlns="http://www.w3.org/2000/svg" viewBox="-40 -58 80 80">
  <rect x="-40" y="-58" width="80" height="80" rx="18" fill="#454d8a"/>
  <path d="M19 6C27-2 20-10 11-8 2-20-14-18-22-9l-10-3Q-28 3-19 6Z" fill="#fffdf8"/>
  <path d="m21-37 10 6" stroke="#f08a3c" stroke-width="5" stroke-linecap="round"/>
  <path d="M18-2C24-16 4-41 21-37" fill="none" stroke="#fffdf8" stroke-width="7" stroke-linecap="round"/>
</svg>
