<svg xmlns="http://www.w3.org/2000/svg" viewBox="-30 -30 60 60">
  <g transform="rotate(-45)">
    <path d="M26-4 35-6 36 1 26 3Z" fill="#b4c46a"/>
    <path d="M-23-9Q0-6 22-8C31-8 32 6 23 7Q0 12-23 10C-35 9-35-10-23-9Z" fill="#2c7438"/>
    <path d="M-25-2Q0 1 23-2" fill="none" stroke="#93cf6c" stroke-width="3"/>
  </g>
</svg>
