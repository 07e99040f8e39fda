<svg xmlns="http://www.w3.org/2000/svg" viewBox="0 0 32 32">
  <rect width="32" height="32" rx="7" fill="#161a36"/>
  <circle cx="16" cy="13" r="8" fill="#fbf6ea"/>
  <circle cx="20" cy="10" r="7" fill="#161a36"/>
  <rect x="5" y="24" width="10" height="3" rx="1.5" fill="#6cbcff"/>
  <rect x="17" y="24" width="10" height="3" rx="1.5" fill="#f7b955"/>
</svg>
