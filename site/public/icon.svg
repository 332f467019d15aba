<svg xmlns="http://www.w3.org/2000/svg" viewBox="0 0 32 32">
  <path fill="#d63c30" d="M16 10c-5-4-13-1-13 7 0 7 5 14 9 14 2 0 2-1 4-1s2 1 4 1c4 0 9-7 9-14 0-8-8-11-13-7z"/>
  <path fill="#3f7d45" d="M16 8c0-4 3-7 8-7 0 4-3 7-8 7z"/>
</svg>
