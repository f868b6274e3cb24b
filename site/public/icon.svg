<svg xmlns="http://www.w3.org/2000/svg" viewBox="0 0 32 32">
  <rect width="32" height="32" rx="7" fill="#12261f"/>
  <g fill="none" stroke-width="2.4" stroke-linejoin="round" stroke-linecap="round">
    <path d="M4 23h3V9h7v14h4" stroke="#4be3a0"/>
    <path d="M18 23h1l3-8 3 8h3" stroke="#ff7096"/>
  </g>
</svg>
