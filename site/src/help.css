h3 { font: 700 1.15rem var(--font-heading); }
ul { display: grid; gap: 0.4rem; }
.key { display: grid; grid-template-columns: repeat(auto-fit, minmax(7.25rem, 1fr)); gap: 0.5rem; margin-block: 0 1rem; padding: 0; list-style: none; }
.key li { display: flex; align-items: center; gap: 0.5rem; margin: 0; }
.key :global(svg) { width: 2.5rem; height: 2.5rem; }
