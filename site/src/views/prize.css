.prize { position: absolute; inset: 0; overflow: hidden; pointer-events: none; }
.pinned { position: absolute; top: 2vmin; right: 2.5vmin; width: 16vmin; rotate: 9deg; }
.confetti { position: absolute; top: -4rem; width: clamp(2rem, 6vmin, 3.5rem); }

.ribbon { display: block; width: 100%; height: 100%; }
.frill { fill: #4a86ee; stroke: #4a86ee; stroke-width: 20; stroke-dasharray: 0 1; stroke-linecap: round; }
.ban { fill: none; stroke: #dd4433; stroke-width: 5; stroke-linejoin: round; }

@media (prefers-reduced-motion: no-preference) {
  .pinned { animation: pin 0.7s cubic-bezier(0.3, 1.4, 0.6, 1); }
  .confetti { animation: tumble 2.4s ease-in; }
}

/* An upright map has no spare corner, so there the ribbon is shown for a moment and then goes. */
@media (orientation: portrait) {
  .pinned { top: 28%; right: 30vmin; width: 40vmin; }
  .prize { animation: leave 0.6s 3.5s forwards; }
}

@keyframes leave {
  to { opacity: 0; }
}

@keyframes pin {
  from { opacity: 0; scale: 3; rotate: -30deg; }
}

@keyframes tumble {
  to { translate: 0 110vh; rotate: 420deg; }
}
