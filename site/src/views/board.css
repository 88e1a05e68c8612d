svg {
  position: absolute;
  inset: 0;
  width: 100%;
  height: 100%;
  background: #a9cf7a;
  touch-action: none;
  user-select: none;
  -webkit-user-select: none;
  -webkit-tap-highlight-color: transparent;
}

.evening :global(.gift:not(.trading)) { opacity: 0.35; }
.evening :global(.yard:not(.trading)) { fill: #86aba4; stroke: #54807f; transition-duration: 1.5s; }
