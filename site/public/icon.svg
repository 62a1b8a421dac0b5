<svg xmlns="http://www.w3.org/2000/svg" viewBox="0 0 32 32">
  <rect width="32" height="32" rx="7" fill="#5c1420"/>
  <rect x="7" y="7" width="8" height="18" rx="2" fill="#eec65a"/>
  <rect x="17" y="13" width="8" height="12" rx="2" fill="#9ad3bb"/>
</svg>
