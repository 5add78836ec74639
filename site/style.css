@import "stet/look";
@palette { color: #b93a2b; gray: warm }

:root {
  --paper: #fdf7e8;
  --ink: #3d2b20;
  --font-heading: "Iowan Old Style", Palatino, Georgia, serif;
  --radius: 10px;
}

html, body { margin: 0; height: 100%; overflow: hidden; background: #c9a06a; }

canvas { position: fixed; inset: 0; width: 100%; height: 100%; touch-action: none; cursor: crosshair; }
canvas.tool-slide, canvas.tool-lift { cursor: grab; }
canvas.tool-slide:active, canvas.tool-lift:active { cursor: grabbing; }

/* The canvas shows through this grid, and the pen is fitted to the stage. */
main {
  position: fixed;
  inset: 0;
  display: grid;
  grid-template:
    "top notes" auto
    "stage notes" minmax(0, 1fr)
    "tools notes" auto
    / minmax(0, 1fr) 256px;
  gap: 4px 10px;
  padding: 10px;
  color: var(--ink);
  background: none;
  user-select: none;
  pointer-events: none;
}

canvas, .paper, dialog, .toast { pointer-events: auto; }
.stage { grid-area: stage; display: grid; place-items: center; }
.stage p { padding: 1rem; }

.paper {
  position: relative;
  margin: 0;
  border-radius: 12px;
  background: var(--paper);
  outline: 1.5px dashed #d8b99a;
  outline-offset: -4px;
  box-shadow: 2px 4px 10px #2a140a55;
}

button.ghost { color: var(--ink); }
button.ghost[aria-pressed=true] { color: white; background: var(--primary); }

/* ## The top bar */

.top-bar { grid-area: top; display: flex; justify-content: space-between; gap: 8px; }
h1.paper { display: block; align-content: center; padding: 6px 18px; font-size: 1.3rem; white-space: nowrap; }
h1 em { color: var(--primary-text); }
.switches { display: flex; gap: 4px; padding: 7px; }

/* ## Notices */

/* They keep to the edge of the stage that the toasts don't, and only a button takes a press. */
.notices { grid-area: stage; place-self: start center; position: relative; display: flex; flex-wrap: wrap; justify-content: center; align-items: center; gap: 4px 6px; }
.notice { display: flex; align-items: center; gap: 10px; margin: 0; padding: 4px 12px; border-radius: 12px; font-size: 0.85rem; white-space: nowrap; background: var(--paper); box-shadow: 2px 4px 10px #2a140a55; }
.notice button { margin-right: -8px; pointer-events: auto; }

/* The keyboard's hand goes over a notice, and under the panels. */
.keyed-hand { z-index: 1; }
.paper { z-index: 2; }

/* ## The tools */

.tool-bar { grid-area: tools; justify-self: center; display: flex; align-items: center; gap: 14px; padding: 8px 16px 8px 8px; }
.tools { display: flex; gap: 2px; }
.tools button { flex-direction: column; gap: 1px; width: 60px; height: 52px; padding: 0; font-size: 0.8rem; }
.tools svg { width: 22px; height: 22px; }
.hint { width: 18rem; margin: 0; font-size: 0.85rem; line-height: 1.3; }

/* ## The notebook */

aside.paper { grid-area: notes; padding: 16px 18px; overflow-y: auto; }
.opens-notebook { display: none; }
dialog { color: var(--ink); background: var(--paper); }
dialog header { display: flex; justify-content: space-between; align-items: center; }
.toasts { --toasts-inset: auto 280px 92px auto; }
.toast { white-space: pre-wrap; }

/* ## Small screens */

@media (max-width: 1000px), (max-height: 520px) {
  main { grid-template: "top" auto "stage" minmax(0, 1fr) "tools" auto / minmax(0, 1fr); padding: 6px; }
  aside.paper, .switches span { display: none; }
  .opens-notebook { display: inline-flex; }

  /* It alone keeps its words, so it can't be taken for Start again. */
  .switches button.try-again { width: 48px; padding: 0; font-size: 0.8rem; line-height: 1; white-space: normal; }
  .try-again svg { display: none; }
  .toasts { --toasts-inset: 64px 8px auto auto; }
  .notices { align-self: end; flex-wrap: wrap-reverse; }
}

@media (max-width: 720px) {
  h1.paper { padding: 6px 12px; font-size: 0.95rem; line-height: 1.1; }
  h1 em { display: block; }
  .switches { padding: 6px; }
  .switches button { width: 38px; padding: 0; }
  .tool-bar { flex-direction: column; gap: 4px; padding: 8px; }
  .tools button { width: 48px; }
  .hint { height: 2.6em; text-align: center; }
}

/* However many tries the notebook lists, its Close button stays below a toast. */
@media (orientation: portrait) {
  dialog:has(.notebook) { max-height: calc(100dvh - 128px); }
}

@media (max-width: 350px) {
  h1.paper { display: none; }
  .top-bar { justify-content: center; }
}

/* A phone that's held sideways has no height to spare, so the bars stand beside the pen. */
@media (max-height: 520px) and (orientation: landscape) {
  main { grid-template: "tools stage top" minmax(0, 1fr) / auto minmax(0, 1fr) auto; align-items: center; }
  .stage { align-self: stretch; }
  h1.paper, .hint { display: none; }
  .tools, .switches { flex-direction: column; }
  .switches { align-items: center; }
  .toasts { --toasts-inset: 8px 80px auto auto; }
  .tool-bar { padding: 7px; }
  .tools button { height: 46px; }
}
