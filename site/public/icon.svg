<svg xmlns="http://www.w3.org/2000/svg" viewBox="0 0 32 32" stroke="#0b0913" stroke-width="1.5">
  <path d="M16 16L16.0 1.0A15 15 0 0 1 29.1 8.8Z" fill="hsl(222 80% 52%)"/>
  <path d="M16 16L29.1 8.8A15 15 0 0 1 30.9 17.3Z" fill="hsl(350 80% 52%)"/>
  <path d="M16 16L30.9 17.3A15 15 0 0 1 23.6 28.9Z" fill="hsl(158 80% 52%)"/>
  <path d="M16 16L23.6 28.9A15 15 0 0 1 8.4 28.9Z" fill="hsl(22 80% 52%)"/>
  <path d="M16 16L8.4 28.9A15 15 0 0 1 1.1 17.3Z" fill="hsl(275 80% 52%)"/>
  <path d="M16 16L1.1 17.3A15 15 0 0 1 3.8 7.3Z" fill="hsl(192 80% 52%)"/>
  <path d="M16 16L3.8 7.3A15 15 0 0 1 16.0 1.0Z" fill="hsl(45 80% 52%)"/>
  <circle cx="16" cy="16" r="5" fill="#fbf4e4"/>
</svg>
