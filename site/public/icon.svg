<svg xmlns="http://www.w3.org/2000/svg" viewBox="0 0 32 32">
  <rect width="32" height="32" rx="8" fill="#a14a2f"/>
  <path d="M16 25 8 17a5.2 5.2 0 0 1 8-6.6A5.2 5.2 0 0 1 24 17z" fill="#fffaf0"/>
</svg>
