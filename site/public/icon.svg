<svg xmlns="http://www.w3.org/2000/svg" viewBox="0 0 32 32">
  <rect x="3" width="26" height="32" rx="3" fill="#ad432a"/>
  <path d="M9 27V16q0-7 7-11q7 4 7 11v11z" fill="#fbf1dc"/>
  <circle cx="16" cy="18" r="4" fill="#f0ae3c"/>
</svg>
