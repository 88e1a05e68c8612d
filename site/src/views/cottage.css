.cottage,
.bubble {
  stroke: var(--ink);
  stroke-width: 2;
  stroke-linecap: round;
  stroke-linejoin: round;
}

.cottage text {
  font: 700 23px var(--font-heading);
  text-anchor: middle;
  fill: #fff;
  stroke-width: 4;
  paint-order: stroke;
}

.window { fill: #bfe4f2; transition: fill 1s; }
.window.lit { fill: #ffd23f; }
.bubble { fill: #fff; }

.ring { fill: #d3f0b4; stroke: #237a37; stroke-width: 4; }
.tick { fill: #237a37; stroke: #fff; stroke-width: 2.6; stroke-linecap: round; }
.tick path { fill: none; }
