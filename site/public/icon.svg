<svg xmlns="http://www.w3.org/2000/svg" viewBox="0 0 32 32">
  <rect width="32" height="32" rx="7" fill="#141920"/>
  <rect x="5" y="6" width="12" height="5" rx="1.5" fill="#3d8bf2"/>
  <rect x="10" y="13.5" width="12" height="5" rx="1.5" fill="#f28c28"/>
  <rect x="15" y="21" width="12" height="5" rx="1.5" fill="#14b3a1"/>
</svg>
