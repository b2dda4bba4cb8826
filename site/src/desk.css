.paper { width: min(56.5rem, calc(100vw - 2rem)); max-width: none; }
header { display: flex; align-items: center; justify-content: space-between; }
h2 { margin: 0; font: 700 1.5rem var(--font-heading); }
