aside {
  display: none;
  position: absolute;
  top: 2rem;
  left: 1.5rem;
  width: 15.5rem;
  padding: 1rem;
  border: 2px solid var(--ink);
  border-radius: 0.4rem;
  background: var(--paper);
  box-shadow: 5px 6px 0 #2f5a2033;
  rotate: -2deg;
}

@media (width >= 78rem) and (height >= 34rem) {
  aside { display: block; }
}

aside h2 { margin: 0; font-size: 1.2rem; }

.help { width: 36rem; }
p, li { margin: 0.5rem 0 0; }
ul { margin: 0 0 1rem; padding: 0; list-style: none; }

svg { display: block; width: 100%; max-width: 20rem; margin: 0.75rem auto; }
text { font: italic 16px var(--font-heading); text-anchor: middle; fill: var(--ink); }
path { fill: none; stroke: var(--ink); stroke-width: 2; stroke-linecap: round; stroke-linejoin: round; }
