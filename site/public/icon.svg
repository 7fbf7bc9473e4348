<svg xmlns="http://www.w3.org/2000/svg" viewBox="0 0 32 32">
  <rect width="32" height="32" rx="7" fill="#1d5fc2"/>
  <text x="16" y="24" fill="#ffd23f" font-family="Georgia, serif" font-size="28" font-weight="700" text-anchor="middle">a</text>
</svg>
