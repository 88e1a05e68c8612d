svg {
  position: absolute;
  inset: 0 var(--board-margin, 0px);
  width: calc(100% - 2 * var(--board-margin, 0px));
  height: 100%;
  overflow: visible;
  touch-action: none;
  user-select: none;
  -webkit-user-select: none;
  -webkit-tap-highlight-color: transparent;
}

.evening :global(.gift:not(.trading)) { opacity: 0.35; }
.evening :global(.yard:not(.trading)) { fill: #86aba4; stroke: #54807f; transition-duration: 1.5s; }
