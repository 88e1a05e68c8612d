.calendar { width: 34rem; }

.calendar :global(header) { gap: 1rem; }
p { margin: 0; }
h3 { margin: 1rem 0 0.5rem; font: 700 1.1rem var(--font-heading); color: #245c2e; }

.month { display: grid; grid-template-columns: repeat(7, minmax(0, 1fr)); gap: 0.25rem; margin-block: 1rem; }
.all-series { display: grid; grid-template-columns: repeat(2, minmax(0, 1fr)); gap: 0.25rem; }

.day {
  display: grid;
  grid-template: auto minmax(0, 1fr) / minmax(0, 1fr);
  gap: 0;
  height: 3.9rem;
  padding: 0.15rem 0.2rem;
}

.series { display: flex; align-items: baseline; justify-content: space-between; gap: 0; padding: 0.55rem 0.5rem; }

.day,
.series {
  border: 1.5px solid #dccfa6;
  border-radius: 0.5rem;
  background: #fff;
  text-align: start;
}

.day:hover, .series:hover { background: #f1f9df; }
.day[aria-current], .series[aria-current] { border-color: #2c7438; background: #dff0bf; }

.mark { display: flex; align-items: end; justify-content: center; height: 100%; font-size: 0.75rem; }
.mark svg { min-width: 0; height: 100%; }

@media (width < 28rem) {
  .calendar :global(header) { flex-wrap: nowrap; gap: 0.5rem; }
  .calendar :global(h2) { font-size: 1.25rem; }
  .series { flex-direction: column; padding: 0.3rem 0.4rem; font-size: 0.85rem; }
}
