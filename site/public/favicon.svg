<svg xmlns="http://www.w3.org/2000/svg" viewBox="0 0 32 32">
  <rect width="32" height="32" rx="7" fill="#6fb04a"/>
  <path d="M10 20v6M18 20v6" stroke="#3a3238" stroke-width="2.4" stroke-linecap="round"/>
  <path d="M8 15h0M12 12h0M17 12h0M19 17h0M13 18h0" stroke="#fffdf6" stroke-width="10" stroke-linecap="round"/>
  <ellipse cx="24" cy="13" rx="4.2" ry="5" fill="#3a3238"/>
  <circle cx="25" cy="12" r="1.2" fill="#fff"/>
</svg>
