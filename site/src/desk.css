.paper { width: min(56.5rem, calc(100vw - 2rem)); max-width: none; }
header { display: flex; align-items: center; justify-content: space-between; }
h2 { margin: 0; font: 700 1.5rem var(--font-heading); }
ul { display: grid; gap: 0.4rem; }
.banks { display: flex; flex-wrap: wrap; gap: 1rem 2rem; }
fieldset { display: grid; flex: 1 1 16rem; gap: 0.5rem; }
.lane { display: grid; grid-template-columns: minmax(0, 1fr) auto auto; align-items: center; gap: 0 0.75rem; }
.lane small { grid-column: 1 / -1; }
.key { display: grid; grid-template-columns: repeat(auto-fit, minmax(7.25rem, 1fr)); gap: 0.5rem; margin-block: 0 1rem; padding: 0; list-style: none; }
.key li { display: flex; align-items: center; gap: 0.5rem; margin: 0; }
.key :global(svg) { width: 2.5rem; height: 2.5rem; }
