<svg xmlns="http://www.w3.org/2000/svg" viewBox="0 0 32 32">
  <rect x="1" y="3" width="30" height="26" rx="6" fill="#d98f5f"/>
  <path d="M7 9h18v14H7zl18 14M25 9 7 23" fill="none" stroke="#3d1708" stroke-width="1.8" stroke-linejoin="round"/>
</svg>
