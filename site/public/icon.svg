<svg xmlns="http://www.w3.org/2000/svg" viewBox="0 0 32 32">
  <path fill="#dd922f" d="M0 27l4-7-4-7h7l4-7 3 7 4-7 7 14-4 7Z"/>
  <path fill="#f0d09c" d="M25 20h6l-3 7h-7Z"/>
  <circle cx="30" cy="20" r="2" fill="#33231a"/>
</svg>
