svg {
  position: absolute;
  inset: 0;
  width: 100%;
  height: 100%;
  background: #a9cf7a;
  touch-action: none;
  user-select: none;
  -webkit-user-select: none;
  -webkit-tap-highlight-color: transparent;
}
