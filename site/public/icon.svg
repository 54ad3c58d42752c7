<svg xmlns="http://www.w3.org/2000/svg" viewBox="0 0 32 32">
  <path d="M5 7h5l2-3h8l2 3h5a4 4 0 0 1 4 4v14a4 4 0 0 1-4 4H5a4 4 0 0 1-4-4V11a4 4 0 0 1 4-4z" fill="#c8402a"/>
  <circle cx="16" cy="18" r="8.5" fill="#ffcf3f"/>
  <path d="M13 15v1m6-1v1m-7 4q4 4 8 0" fill="none" stroke="#33261f" stroke-width="2" stroke-linecap="round"/>
</svg>
