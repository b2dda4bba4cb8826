.plan { display: grid; grid-template-columns: auto minmax(0, 1fr) auto; align-items: center; gap: 0.25rem 0.5rem; margin-bottom: 0.4rem; }
/* A phone zooms in on a field whose type is under 16 pixels. */
input { font-size: max(1rem, 16px); font-variant-numeric: tabular-nums; }
p { grid-column: 1 / -1; margin: 0; }
