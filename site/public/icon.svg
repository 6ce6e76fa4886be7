<svg xmlns="http://www.w3.org/2000/svg" viewBox="0 0 32 32">
  <path d="M5 16h23" stroke="#e3d3ae" stroke-width="32" stroke-dasharray="2 2"/>
  <rect x="4" y="3" width="24" height="26" fill="#24407f"/>
  <rect x="7" y="6" width="18" height="20" fill="#a8282a"/>
  <path d="M16 9l6 7-6 7-6-7z" fill="#e9be68"/>
</svg>
