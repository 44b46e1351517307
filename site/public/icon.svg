<svg xmlns="http://www.w3.org/2000/svg" viewBox="0 0 48 48">
  <rect width="48" height="48" rx="11" fill="#1d6b45"/>
  <path d="M5 37q11-36 22 0z" fill="#fff"/>
  <path d="M28 37q7.5-24 15 0z" fill="#f5cd47"/>
</svg>
