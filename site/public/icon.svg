<svg xmlns="http://www.w3.org/2000/svg" viewBox="0 0 32 32" stroke-linejoin="round">
  <path d="M7 21 6 9h20l-1 12z" fill="#f7cf6e" stroke="#8c4f14"/>
  <path d="M4 10C4-1 28-1 28 10q-12 4-24 0z" fill="#cf8228" stroke="#8c4f14"/>
  <path d="M4 20h24l-2 11H6z" fill="#fbf8f1" stroke="#8d8372"/>
</svg>
