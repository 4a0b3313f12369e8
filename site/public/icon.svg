<svg xmlns="http://www.w3.org/2000/svg" viewBox="0 0 32 32">
  <path d="M1 1h15v15H1z" fill="#4d505b"/>
  <path d="M16 1h15v15H16z" fill="#fffdf7"/>
  <path d="M1 16h15v15H1z" fill="#a6cd79"/>
  <path d="M16 16h15v15H16z" fill="#69b2d0"/>
  <path d="M1 1h30v30H1z" fill="none" stroke="#3c3f48" stroke-width="2" stroke-linejoin="round"/>
</svg>
