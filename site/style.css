@import "stet/look";

@palette { color: #2c7438; gray: warm }

/* Each view's own styles are in the .css file beside it. */
:root {
  --ink: #3d2f22;
  --paper: #fffaeb;
  --radius: 0.75rem;
  --font-heading: "Iowan Old Style", Georgia, "DejaVu Serif", serif;
}

body, dialog { background: var(--paper); color: var(--ink); }
h2 { font: 700 1.6rem var(--font-heading); color: #245c2e; }
button:not(.primary, .ghost, .plain) { background: #f1e6c3; }

/* Stet draws a notice's button as a pale link, but the rule above gives it a background. */
#notices button { padding: 0.25rem 0.75rem; color: var(--ink); text-decoration: none; }
