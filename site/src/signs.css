.signs, .notice { position: relative; pointer-events: none; user-select: none; }
.signs { transform-origin: 0 0; }
.notice, .on-top { z-index: 1; }
.sign { position: absolute; translate: -50% -50%; width: max-content; text-align: center; }
h1, h2, p { margin: 0; }

.board {
  display: block;
  padding: 5px 26px 8px;
  color: var(--ink);
  background: #f3e2bd;
  border: 4px solid #8a5630;
  border-radius: 12px;
  box-shadow: 0 0 0 1.5px var(--ink), 0 5px 8px #0006;
}
.board h1 { font: 700 29px/1.15 var(--font-heading); color: #8e1638; }
.board p { font-size: 14.5px; line-height: 1.25; color: var(--ink); }

/* A notice that's taller than its room pushes the picture down, so it never covers a bank. */
.notice { display: grid; grid-template-rows: 3fr auto 2fr; justify-items: end; max-width: 100%; padding: 1px 3px; text-align: center; }
.notice .board { grid-row: 2; padding: 0 min(1.2vw, 18px) 1px; border-width: 2px; border-radius: 8px; }
.notice h1 { font-size: clamp(16px, min(2.8vh, 3vw), 24px); }
.notice p { font-size: 12px; line-height: 14px; }

.slate {
  padding: 8px 12px;
  font: 600 21px/1.2 var(--font-heading);
  color: #f4f1e6;
  background: #263230;
  border: 5px solid #a9713f;
  border-radius: 6px;
  box-shadow: 0 0 0 1.5px var(--ink), 0 4px 6px #0006;
  rotate: -2deg;
}
.slate.teas { font-size: 17px; rotate: 2deg; }

.stencil { color: #fff3d9d8; }
.stencil h2 { font: 700 20px/1.2 var(--font-heading); letter-spacing: 0.03em; color: inherit; }
.stencil p { font: italic 15px/1.2 var(--font-heading); }

.speech, .ticket {
  padding: 4px 11px;
  font: 600 15px/1.3 var(--font-heading);
  color: var(--ink);
  background: var(--cream);
  border: 1.5px solid var(--ink);
  border-radius: 14px;
}
.speech { translate: 50% 0; border-bottom-left-radius: 0; }
.ticket { border-radius: 4px; }
