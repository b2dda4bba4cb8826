.brief { display: flex; flex: 1 0 100%; flex-wrap: wrap; align-items: center; justify-content: space-between; gap: 0.3rem 1rem; margin: 0; container-type: inline-size; }
h2 { margin: 0; font: 600 1.1rem var(--font-heading); color: var(--gold); }
.progress { flex: 1 0 100%; }
.actions { display: flex; gap: 0.4rem; }

/* The horses are in one, two or three even rows. */
.order { display: grid; grid-template-columns: repeat(48, minmax(0, 1.75rem)); justify-content: center; gap: 1px; margin: 0; padding: 0; list-style: none; }
.order li { margin: 0; }
.carved { opacity: 0.3; }

@container (width < 50rem) { .order { grid-template-columns: repeat(24, minmax(0, 1.25rem)); } }
@container (width < 27rem) { .order { grid-template-columns: repeat(16, minmax(0, 1.25rem)); } }

.result { display: flex; flex-wrap: wrap; align-items: center; justify-content: center; gap: 0.1rem 1.25rem; padding: 0.55rem; border: 2px solid #5f3b27; border-radius: 8px; }
.result h3 { display: flex; align-items: center; gap: 0.3rem; margin: 0; font: 700 1.25rem var(--font-heading); color: inherit; }
.result p { margin: 0; }
.missed strong { color: #ff9a7a; }
.result.won { color: var(--ink); background: var(--gold); border-color: var(--gold); }

@container (width < 27rem) { .result { flex-direction: column; } }
