@import "stet/look";

@palette { color: #2c7438; gray: warm }

/* Each view's own styles are in the .css file beside it. */
:root {
  --ink: #3d2f22;
  --paper: #fffaeb;
  --cream: #f1e6c3;
  --radius: 0.75rem;
  --font-heading: "Iowan Old Style", Georgia, "DejaVu Serif", serif;
}

body, dialog { background: var(--paper); color: var(--ink); }
h2 { font: 700 1.6rem var(--font-heading); color: #245c2e; }
:where(.page) button:not(.primary, .ghost, .plain) { background: var(--cream); }

/* Stet draws a notice's button as a pale link. Here it looks like the game's own. */
#notices button {
  padding: 0.25rem 0.75rem;
  background: var(--cream);
  color: var(--ink);
  text-decoration: none;
}
