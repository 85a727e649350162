<svg xmlns="http://www.w3.org/2000/svg" viewBox="0 0 32 32">
  <g transform="rotate(-20 16 16)">
    <rect x="3" y="8" width="26" height="16" rx="2" fill="#efc275" stroke="#cf9440" stroke-width="2"/>
    <path d="M9 13h0M16 13h0M23 13h0M9 19h0M16 19h0M23 19h0" stroke="#a56d28" stroke-width="2.5" stroke-linecap="round"/>
  </g>
</svg>
