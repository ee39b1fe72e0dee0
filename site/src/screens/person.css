header :global(.avatar) { width: 3.25rem; height: 3.25rem; font-size: 1.1rem; }
header > .row:first-child { flex-wrap: nowrap; gap: 1rem; }
