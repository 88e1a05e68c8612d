polyline, path { stroke-linecap: round; stroke-linejoin: round; }
polyline { fill: none; }

.outline { stroke: var(--ink); stroke-width: 16; }
.shaft { stroke: currentColor; stroke-width: 12; }
.point { fill: currentColor; stroke: var(--ink); stroke-width: 2.2; }
.trail .outline { stroke: #fff; stroke-width: 18; }

.unwanted { color: #d9d4c9; }
.refusal { fill: #b3261e; stroke: #fff; stroke-width: 3; }

.glow { stroke: #ffe14d; stroke-width: 44; }
.erase .glow { stroke: #ff8a7a; }
.sketch { fill: none; stroke: var(--ink); stroke-width: 5; }

.beads { stroke: #fff; stroke-width: 6; stroke-dasharray: 0 18; }

@media (prefers-reduced-motion: no-preference) {
  .beads { animation: march 0.7s linear infinite; }
}

@keyframes march {
  to { stroke-dashoffset: -18; }
}
