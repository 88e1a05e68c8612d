svg {
  position: absolute;
  inset: 0;
  width: 100%;
  height: 100%;
  background: #a9cf7a;
  user-select: none;
}

.yard { fill: #c9e39b; stroke: #8fb862; stroke-width: 4; }
