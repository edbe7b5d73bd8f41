<svg xmlns="http://www.w3.org/2000/svg" viewBox="0 0 32 32">
  <rect width="32" height="32" rx="7" fill="#1b1c3c"/>
  <path d="M3 20h12v9H3z" fill="#f34954"/>
  <path d="M17 25h12v4H17z" fill="#4386f9"/>
  <path d="M9 19v-4a7 7 0 0 1 14 0v9" fill="none" stroke="#ffd36b" stroke-width="7" stroke-dasharray="1.6 1.4"/>
</svg>
