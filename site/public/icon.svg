<svg xmlns="http://www.w3.org/2000/svg" viewBox="0 0 32 32">
  <rect x="1" y="1" width="14" height="14" rx="3" fill="#7fb951"/>
  <rect x="17" y="1" width="14" height="14" rx="3" fill="#edc149"/>
  <rect x="1" y="17" width="14" height="14" rx="3" fill="#f2954a"/>
  <rect x="17" y="17" width="14" height="14" rx="3" fill="#6b4a32"/>
</svg>
