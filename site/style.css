@import "stet/look";
@palette { color: #e0a030; gray: warm }

:root {
  --font-heading: "Iowan Old Style", "Palatino Linotype", Palatino, Georgia, serif;
  --font-size: 14px;
  --ink: #2e1c18;
  --cream: #fff3d9;
  --gold: #ffc93c;
}

html, body { height: 100%; margin: 0; overflow: hidden; }

/* In a very short window the bar scrolls, to leave room for the title and the hint. */
main { display: grid; grid-template: minmax(5rem, 1fr) minmax(0, auto) / minmax(0, 1fr); height: 100dvh; }

.stage { position: relative; overflow: clip; background: var(--ink); }
.stage canvas { display: block; width: 100%; height: 100%; touch-action: none; }
.stage canvas.pointing { cursor: pointer; }

/* The stage would clip the canvas's own focus ring. */
.focus-frame { display: none; position: absolute; z-index: 1; inset: 0; place-items: end center; border: 3px solid var(--gold); pointer-events: none; }
.focus-frame p { margin: 0; padding: 0.1rem 0.75rem; color: var(--ink); background: var(--gold); }
canvas:focus-visible ~ .focus-frame { display: grid; }

.stage .alert { position: absolute; inset: 2rem 2rem auto; }

.toasts { --toasts-inset: auto 1rem 7rem auto; }

/* They keep clear of a commission's buttons. */
main:has(.brief) .toasts { --toasts-inset: 0.5rem auto auto 1rem; }

@media (max-width: 640px) {
  .toasts { --toasts-inset: 0.5rem 1rem auto auto; }
}
