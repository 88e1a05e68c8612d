.dusk { fill: #06205e; opacity: 0.72; }
.firefly { fill: #fff7a8; stroke: #fff7a845; stroke-width: 12; }
.heart { fill: #ef4b62; stroke: var(--ink); stroke-width: 2; stroke-linejoin: round; }

@media (prefers-reduced-motion: no-preference) {
  .dusk { animation: darken 1.5s; }
  .firefly { animation: flit 2.6s ease-in-out infinite alternate; }
  .heart { animation: swell 0.5s cubic-bezier(0.3, 1.8, 0.6, 1); }
  .falling { animation: thud 0.55s ease-in backwards; }
}

@keyframes darken {
  from { opacity: 0; }
}

@keyframes flit {
  to { opacity: 0; translate: 16px -22px; }
}

@keyframes swell {
  from { scale: 0; }
}

@keyframes thud {
  0% { opacity: 0; translate: 0 -220px; }
  25% { opacity: 1; }
  70% { translate: 0 0; }
  82% { translate: 0 -10px; }
}
