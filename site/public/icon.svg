<svg xmlns="http://www.w3.org/2000/svg" viewBox="0 0 16 16">
  <rect width="16" height="16" rx="3" fill="#faf8f3"/>
  <path d="M2 2h6v3H2zM8 6.5h6v3H8z" fill="#171614"/>
  <path d="M2.5 11.5h11v2h-11z" fill="none" stroke="#171614"/>
</svg>
