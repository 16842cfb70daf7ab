<svg xmlns="http://www.w3.org/2000/svg" viewBox="0 0 32 32">
  <rect width="32" height="32" rx="7" fill="#f3b58c"/>
  <ellipse cx="13" cy="22" rx="10" ry="5" fill="#1fa9bd"/>
  <path d="M17 24 19 10 24 6 28 12 30 25Z" fill="#5b4350"/>
</svg>
