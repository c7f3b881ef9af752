<svg xmlns="http://www.w3.org/2000/svg" viewBox="0 0 44 72" stroke="#2c2046" stroke-width="2">
  <path d="M22 3C11 10 4 19 4 31h18z" fill="#6f9fd8"/>
  <path d="M22 3c11 7 18 16 18 28H22z" fill="#a78bdb"/>
  <path d="M4 31h18v19H4z" fill="#c8566b"/>
  <path d="M22 31h18v19H22z" fill="#5fb08a"/>
  <path d="M4 50h18v19H4z" fill="#a78bdb"/>
  <path d="M22 50h18v19H22z" fill="#6f9fd8"/>
  <circle cx="22" cy="31" r="10" fill="#e9b949"/>
  <path d="m17 31 4 4 6-8" fill="none" stroke-width="2.5" stroke-linecap="round" stroke-linejoin="round"/>
  <path d="M22 2C10 9 3 19 3 31v39h38V31C41 19 34 9 22 2z" fill="none" stroke="#e9b949"/>
</svg>
