.paper { width: min(56.5rem, calc(100vw - 2rem)); max-width: none; }
/* The plans take the room that style.css leaves for them, beside the picture or under it. */
.plans { display: flex; flex-direction: column; inset: 0 0 0 auto; width: var(--plans-width); height: 100dvh; max-height: none; margin: 0; padding: 0.5rem 1rem 0; border-radius: 0; box-shadow: none; }
.plans::backdrop { background: none; backdrop-filter: none; }
.plans > * { margin-block: 0 0.4rem; }

@media (orientation: portrait) {
  .plans { inset: auto 0 0; width: 100%; height: 50dvh; }
}

header { display: flex; align-items: center; justify-content: space-between; }
h2 { margin: 0; font: 700 1.5rem var(--font-heading); }
/* Only the lanes scroll, so the timber, or the reason for a refusal, stays in view. */
.banks { display: flex; flex-wrap: wrap; gap: 1rem 2rem; min-height: 4rem; margin-inline: -1rem; padding-inline: 1rem; overflow-y: auto; }
fieldset { display: grid; flex: 1 1 16rem; gap: 0.25rem; }
.lane { display: grid; grid-template-columns: minmax(0, 1fr) auto auto; align-items: center; gap: 0 0.75rem; }
.lane small { grid-column: 1 / -1; }
