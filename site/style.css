@import "stet/look";

@palette { color: #2c7438; gray: warm }

/* Each view's own styles are in the .css file beside it. */
:root {
  --ink: #3d2f22;
  --paper: #fffaeb;
  --radius: 0.75rem;
  --font-heading: "Iowan Old Style", Georgia, "DejaVu Serif", serif;
}

body, dialog { background: var(--paper); color: var(--ink); }
dialog h2 { font-size: 1.6rem; font-weight: 700; color: #245c2e; }
