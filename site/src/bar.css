.bar {
  display: flex;
  flex-wrap: wrap;
  align-items: center;
  justify-content: center;
  gap: 0.5rem 1.75rem;
  padding: 0.55rem 1rem;
  overflow-y: auto;
  color: var(--cream);
  background: #24171a;
  border-top: 3px solid #5f3b27;
}

small { font: 0.85rem var(--font-sans); color: #cbb59a; }
p, h2 { margin: 0; white-space: nowrap; }

.score { display: grid; grid-template-columns: 1fr auto; flex: 1 1 15rem; max-width: 20rem; gap: 0.1rem; }
.score h2 { font: 600 1rem var(--font-heading); color: var(--accent-color); }
.score small { margin-left: 0.5rem; }
.score p, .score progress { grid-column: 1 / -1; }
.score strong { font: 600 1.2rem var(--font-heading); }
.score .over strong { color: #ff9a7a; }
.score .over small { text-decoration: line-through; }
.score progress { width: 100%; height: 0.35rem; }
.painter { --accent-color: #6fd0cf; }
.saddlers { --accent-color: #ff8fa5; }
.rosettes { display: flex; align-items: center; gap: 0.15rem; color: var(--gold); }

.timber { display: grid; justify-items: center; }
.timber strong { font: 600 2rem/1 var(--font-heading); color: var(--gold); }

.controls { display: flex; flex-wrap: wrap; align-items: center; justify-content: center; gap: 0.4rem 0.75rem; }
.next { display: flex; align-items: center; gap: 0.5rem; white-space: nowrap; }

@media (max-width: 640px) {
  .bar { gap: 0.4rem 0.75rem; padding-inline: 0.6rem; }
  .controls { display: contents; }
  .controls button { padding-inline: 0.4rem; }
  .next { flex-direction: column; gap: 0; font-size: 0.85rem; line-height: 1.1; }
  .score { flex-basis: 40%; min-width: 0; }
  .score h2 small, .score p small { display: block; margin: 0; }
}
