@import "stet/look";
@palette { color: #e0a030; gray: warm }

:root {
  --font-heading: "Iowan Old Style", "Palatino Linotype", Palatino, Georgia, serif;
  --font-size: 14px;
  --ink: #2e1c18;
  --cream: #fff3d9;
  --gold: #ffc93c;
}

html, body { height: 100%; margin: 0; overflow: hidden; }
main { display: grid; grid-template: minmax(0, 1fr) auto / minmax(0, 1fr); height: 100dvh; }

.stage { position: relative; overflow: hidden; background: var(--ink); }
.stage canvas { position: absolute; inset: 0; width: 100%; height: 100%; touch-action: none; }
.stage canvas.pointing { cursor: pointer; }
.stage .alert { position: absolute; inset: 2rem 2rem auto; }

.toasts { --toasts-inset: auto 1rem 7rem auto; }

@media (max-width: 640px) {
  .toasts { --toasts-inset: 0.5rem 1rem auto auto; }
}
