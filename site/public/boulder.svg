<svg xmlns="http://www.w3.org/2000/svg" viewBox="-18 -18 36 36" stroke-linejoin="round">
  <path d="M-16 4L-11 -10L1 -16L13 -9L16 5L8 15L-8 15Z" fill="#1859d6"/>
  <path d="M-11 -10L-3 -1L13 -9M-3 -1L-8 15M-3 -1L16 5" fill="none" stroke="#a9c6ff" stroke-width="1.5"/>
</svg>
