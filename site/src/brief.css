.brief { display: flex; flex: 1 0 100%; flex-wrap: wrap; align-items: center; justify-content: space-between; gap: 0.3rem 1rem; margin: 0; container-type: inline-size; }
h2 { margin: 0; font: 600 1.1rem var(--font-heading); color: var(--gold); }
.actions { display: flex; gap: 0.4rem; }

/* The horses are in one, two or three even rows. */
.order { display: grid; flex: 1 0 100%; grid-template-columns: repeat(48, minmax(0, 1.75rem)); justify-content: center; gap: 1px; margin: 0; padding: 0; list-style: none; }
.order li { margin: 0; }
.carved { opacity: 0.3; }

@container (width < 50rem) { .order { grid-template-columns: repeat(24, minmax(0, 1.25rem)); } }
@container (width < 27rem) { .order { grid-template-columns: repeat(16, minmax(0, 1.25rem)); } }
