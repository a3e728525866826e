<svg xmlns="http://www.w3.org/2000/svg" viewBox="0 0 32 32">
  <circle cx="16" cy="19" r="11" fill="#1f5f8b" stroke="#f3e7c9" stroke-width="3"/>
  <circle cx="6" cy="9" r="4" fill="#ff8a7a"/>
  <circle cx="26" cy="9" r="4" fill="#6fe0b0"/>
  <circle cx="16" cy="4" r="4" fill="#ffcd5e"/>
</svg>
