.brief { display: flex; flex: 1 0 100%; flex-wrap: wrap; align-items: center; justify-content: space-between; gap: 0.3rem 1rem; margin: 0; }
h2 { margin: 0; font: 600 1.1rem var(--font-heading); color: var(--gold); }
.actions { display: flex; gap: 0.4rem; }
