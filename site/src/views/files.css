.files { display: flex; flex-wrap: wrap; gap: 0.25rem; }
.files :global(button) { flex: 1 0 auto; }
