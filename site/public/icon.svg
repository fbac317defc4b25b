<svg xmlns="http://www.w3.org/2000/svg" viewBox="0 0 32 32">
  <rect width="32" height="32" rx="7" fill="#1f4f63"/>
  <text x="16.5" y="17" fill="#fff" font-family="Georgia, serif" font-size="20" font-style="italic" text-anchor="middle">p</text>
  <path d="M7 25q2.25-3 4.5 0t4.5 0 4.5 0 4.5 0" fill="none" stroke="#ffb199" stroke-width="1.8" stroke-linecap="round"/>
</svg>
