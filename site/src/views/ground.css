polyline, path { stroke-linecap: round; stroke-linejoin: round; }
polyline { fill: none; }

.verge { stroke: #8fb862; stroke-width: 36; }
.footpath { stroke: #efdfb4; stroke-width: 28; }
.pebbles { stroke: #dfcb98; stroke-width: 11; stroke-dasharray: 3 19; }
.paving { fill: #efdfb4; stroke: #d3bd87; stroke-width: 3; }
.cobbles { fill: none; stroke: #dac590; stroke-width: 12; stroke-dasharray: 8 2; }

.shade-0 { --leaf: #6aa651; --petal: #fff; }
.shade-1 { --leaf: #579a55; --petal: #f9c6d8; }
.shade-2 { --leaf: #7fb24c; --petal: #fdeb9a; }

.shadow { fill: #2f5a2024; }
.leaves { fill: var(--leaf); }
.glint { fill: none; stroke: #ffffff2e; stroke-width: 6; }
.berries { stroke: var(--petal); stroke-width: 6; }
.stems { stroke: #7aa851; stroke-width: 3; }
.petals { stroke: var(--petal); stroke-width: 11; }
.pollen { stroke: #e9b23c; stroke-width: 4; }
