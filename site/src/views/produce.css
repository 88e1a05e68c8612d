.vegetable,
.wicker {
  stroke: var(--ink);
  stroke-width: 1.6;
  stroke-linecap: round;
  stroke-linejoin: round;
}

.shine { fill: none; stroke: #fff9; stroke-width: 2.4; }
