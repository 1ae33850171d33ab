<svg xmlns="http://www.w3.org/2000/svg" viewBox="0 0 24 24">
  <path d="M2,2 13,12 2,12Z" fill="#3b82f6"/>
  <path d="M2,22 13,12 2,12Z" fill="#f59e0b"/>
  <path d="M2,2 23,21M2,22 23,3" stroke="#7c5cd6" stroke-width="2" stroke-linecap="round"/>
</svg>
