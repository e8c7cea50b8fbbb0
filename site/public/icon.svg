<svg xmlns="http://www.w3.org/2000/svg" viewBox="0 0 32 32">
  <rect width="32" height="32" rx="6" fill="#dd8a4a"/>
  <path d="M4 5h24v3h-1c1 8-2 15-6 18v2H11v-2C7 23 4 16 5 8H4z" fill="#1b120d"/>
  <path d="M8 14h16c-1 4-2 8-5 10h-6c-3-2-4-6-5-10z" fill="#4cc9d4"/>
</svg>
