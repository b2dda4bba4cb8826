/* The plans open beside the picture, or under it in an upright window. Their dialog and the rest of
   the page are drawn by other files, so the rules for those are global. */
:global(main) { --plans-width: min(22rem, 50vw); --plans-height: 50dvh; }

:global(.paper.plans) { display: flex; flex-direction: column; inset: 0 0 0 auto; width: var(--plans-width); height: 100dvh; max-height: none; margin: 0; padding: 0.5rem 1rem 0; border-radius: 0; box-shadow: none; }
:global(.plans::backdrop) { background: none; backdrop-filter: none; }
:global(.plans > header), p, .banks { margin-block: 0 0.4rem; }

/* Only the lanes scroll, so the timber, or the reason for a refusal, stays in view. */
.banks { display: flex; flex-wrap: wrap; gap: 1rem 2rem; min-height: 4rem; margin-inline: -1rem; padding-inline: 1rem; overflow-y: auto; }
fieldset { display: grid; flex: 1 1 16rem; gap: 0.25rem; }
.lane { display: grid; grid-template-columns: minmax(0, 1fr) auto auto; align-items: center; gap: 0 0.75rem; }
.lane small { grid-column: 1 / -1; }

/* The picture makes way for the plans, and in a small window takes the bar's place meanwhile. The
   bar's controls show that they can't be used. */
:global(main:has(.plans) .bar :is(button, select)) { opacity: 0.4; }

/* The toasts keep to the picture. In a small window they pile upward from its foot, so it's the
   oldest that goes out of sight. The list's own limit on its height would cut off the newest. */
:global(main:has(.plans) .toasts) { max-height: none !important; }

@media (orientation: landscape) {
  :global(main:has(.plans)) { padding-right: var(--plans-width); }
  :global(main:has(.plans) .toasts) { --toasts-inset: 0.5rem auto auto 1rem; max-width: calc(100vw - var(--plans-width) - 2rem); }
}

@media (orientation: landscape) and (max-height: 600px) {
  :global(main:has(.plans)) { grid-template-rows: 100dvh 0; }
  :global(main:has(.plans) .toasts) { --toasts-inset: auto auto 0.5rem 1rem; }
}

@media (orientation: portrait) {
  :global(.paper.plans) { inset: auto 0 0; width: 100%; height: var(--plans-height); }
  :global(main:has(.plans)) { grid-template-rows: calc(100dvh - var(--plans-height)) var(--plans-height); }
  :global(main:has(.plans) .toasts) { --toasts-inset: auto 1rem calc(var(--plans-height) + 0.5rem) auto; }
}
