<svg xmlns="http://www.w3.org/2000/svg" viewBox="12 18 96 96">
  <path fill="#b8432c" d="M28 56l-2-30 24 16zM92 56l2-30-24 16z"/>
  <path fill="#ff7d5c" d="M18 84q0-46 42-46t42 46q0 24-42 24T18 84"/>
  <path fill="none" stroke="#2b1d3a" stroke-width="5" stroke-linecap="round" d="M36 72q8 8 16 0M68 72q8 8 16 0M54 88q6 6 12 0"/>
</svg>
