<svg xmlns="http://www.w3.org/2000/svg" viewBox="-32 -34 64 64" stroke="#2b2433" stroke-width="3" stroke-linecap="round">
  <rect x="-23" y="-22" width="46" height="50" rx="10" fill="#ffd04d"/>
  <ellipse cy="6" rx="10" ry="13" fill="none" stroke-width="6"/>
  <circle cx="-8" cy="-23" r="8" fill="#fff"/>
  <circle cx="8" cy="-23" r="8" fill="#fff"/>
  <path d="M-9 -23h.1M7 -23h.1" stroke-width="6"/>
</svg>
