/* The rows' heights are fixed, so that a longer remark can't move the map under the pointer. */
footer {
  display: grid;
  grid-template: 4rem / auto minmax(0, 1fr) auto;
  align-items: center;
  gap: 0.3rem 1rem;
  padding: 0.4rem 1.25rem;
  border-top: 2px solid var(--ink);
}

p { max-height: 100%; overflow-y: auto; margin: 0; font-size: 1.05rem; line-height: 1.25; }

.tally {
  display: grid;
  place-content: center;
  width: 4rem;
  height: 4rem;
  border-radius: 50%;
  background:
    radial-gradient(closest-side, var(--paper) 82%, transparent 84%),
    conic-gradient(#2c7438 var(--share), #e7dcbb 0);
  text-align: center;
  line-height: 1.05;
}

.tally b { font-size: 1rem; }
.tally small { font-size: 0.65rem; }

.buttons { display: flex; gap: 0.25rem; }
button { min-height: 2.75rem; white-space: nowrap; }
.primary { min-width: 10rem; }
.ready { box-shadow: 0 0 0 4px #f0c040; }

@media (width < 62rem) and (orientation: portrait) {
  footer { grid-template: 4rem 2.75rem / auto minmax(0, 1fr); column-gap: 0.6rem; padding-inline: 0.6rem; }
  .buttons { grid-column: span 2; }
  .primary { flex: 1; }
}

@media (width < 44rem), (width < 62rem) and (orientation: landscape), (height < 30rem) and (aspect-ratio >= 7 / 4) {
  p { font-size: 0.85rem; }
  .wordy { position: absolute; clip-path: inset(50%); }
}

@media (width < 24rem) {
  .primary { min-width: 0; padding: 0 0.5rem; line-height: 1.1; white-space: normal; }
}

/* It's beside the map, where app.css leaves a place for it at the same sizes. */
@media (height < 30rem) and (aspect-ratio >= 7 / 4) {
  footer {
    grid-area: toolbar;
    grid-template: minmax(0, 1fr) auto / auto minmax(0, 1fr);
    column-gap: 0.4rem;
    padding: 0.4rem;
    border: 0;
    border-left: 2px solid var(--ink);
  }

  .buttons { grid-column: span 2; flex-wrap: wrap; }
  button { flex: 1; }
  .primary { flex-basis: 100%; }
}
