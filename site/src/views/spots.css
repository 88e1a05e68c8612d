.spot { cursor: pointer; outline: none; }

.yard { fill: #c9e39b; stroke: #8fb862; stroke-width: 4; transition: fill 0.25s, stroke 0.25s; }
.yard.trading { fill: #fbeaa5; stroke: #dfb040; }
.yard.giving { fill: #f1f9df; stroke: var(--ink); }
.yard.eager { fill: #f1f9df; stroke: #fff; stroke-width: 10; }
.crossing { fill: transparent; }

.spot:focus-visible circle { stroke: #1b4fa8; stroke-width: 7; }

@media (prefers-reduced-motion: no-preference) {
  .yard.eager { animation: beckon 0.6s ease-in-out infinite alternate; }
}

@keyframes beckon {
  to { stroke-width: 22; stroke: #fffa; }
}
