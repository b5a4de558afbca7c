.tools { display: flex; gap: 0.1rem }
.tools :global(svg) { width: 1.2rem; height: 1.2rem }
