.title { display: inline-flex; align-items: center; gap: 0.35rem; }
.won { display: inline-flex; font-size: 1.25rem; color: var(--gold); }
.best { white-space: normal; }
