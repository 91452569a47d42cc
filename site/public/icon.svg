<svg xmlns="http://www.w3.org/2000/svg" viewBox="-16 -16 32 32">
  <circle r="16" fill="#2a1d16"/>
  <path d="M-11 0h22M0-11v22" stroke="#cfa246" stroke-width="3"/>
  <circle r="11.5" fill="none" stroke="#ff7a5c" stroke-width="5"/>
  <circle r="5" fill="#f6eed9"/>
</svg>
