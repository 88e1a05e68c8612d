.files { display: flex; flex-wrap: wrap; gap: 0.25rem; }
.files :global(button) { flex: 1 0 auto; }
p { margin: 0.5rem 0 0; scroll-margin: 1rem; }
