.page {
  display: grid;
  grid-template: auto minmax(10rem, 1fr) auto / minmax(0, 1fr);
  height: 100dvh;
  background: var(--paper);
  color: var(--ink);
}

header {
  display: flex;
  align-items: center;
  gap: 0.5rem;
  padding: 0.5rem 1.25rem;
  border-bottom: 2px solid var(--ink);
}

.damage {
  margin: 0;
  padding: 0.3rem 0.6rem;
  border-bottom: 2px solid var(--ink);
  background: #f9dd8c;
  font-size: 0.85rem;
  text-align: center;
}

.logo { flex: none; width: 2.75rem; }
h1 { flex: 1; margin: 0; font-size: 1.55rem; font-weight: 700; line-height: 1.05; color: #245c2e; }
main { position: relative; overflow: clip; background: #a9cf7a; }

/* This leaves room for the first day's notice, which help.css shows at the same sizes. */
@media (width >= 78rem) and (height >= 34rem) {
  .first-day { --board-margin: 17rem; }
}

@media (width < 44rem), (height < 30rem) {
  header { gap: 0.25rem; padding: 0.4rem 0.6rem; }
  .logo { width: 2rem; }
  h1 { font-size: 1rem; }
}

/* A visit's name takes two lines, so that it needs no more room than a day's. */
@media (width < 32rem), (height < 30rem) and (aspect-ratio >= 7 / 4) {
  .visiting { width: 7.5rem; padding: 0 0.5rem; font-size: 0.875rem; line-height: 1.1; white-space: normal; }
}

@media (width < 26rem) {
  h1 { font-size: 0.875rem; }
}

/* A phone on its side has no height to spare, so the header and the toolbar go beside the map. */
@media (height < 30rem) and (aspect-ratio >= 7 / 4) {
  .page {
    grid-template:
      "damage header" 0
      "map header" auto
      "map toolbar" minmax(10rem, 1fr)
      / minmax(0, 1fr) 14rem;
  }

  .page:has(.damage) { grid-template-rows: min-content auto minmax(10rem, 1fr); }
  .top { display: contents; }
  .damage { grid-area: damage; }
  main { grid-area: map; }
  header { grid-area: header; flex-wrap: wrap; padding: 0.4rem 0.4rem 0; border: 0; border-left: 2px solid var(--ink); }
  .logo { display: none; }
  h1 { flex-basis: 100%; font-size: 0.78rem; text-align: center; }
  h1 + button { flex: 1; }
}
