@import "stet/look";
@palette { color: #b93a2b; gray: warm }

:root {
  --paper: #fdf7e8;
  --ink: #3d2b20;
  --font-heading: "Iowan Old Style", Palatino, Georgia, serif;
  --radius: 10px;
}

html, body { margin: 0; height: 100%; overflow: hidden; background: #c9a06a; }

canvas { position: fixed; inset: 0; width: 100%; height: 100%; touch-action: none; cursor: crosshair; }
canvas.tool-slide, canvas.tool-lift { cursor: grab; }
canvas.tool-slide:active, canvas.tool-lift:active { cursor: grabbing; }

/* The canvas shows through this grid, and the pen is fitted to the stage. */
main {
  position: fixed;
  inset: 0;
  display: grid;
  grid-template:
    "top notes" auto
    "stage notes" minmax(0, 1fr)
    "tools notes" auto
    / minmax(0, 1fr) 256px;
  gap: 4px 10px;
  padding: 10px;
  color: var(--ink);
  background: none;
  user-select: none;
  pointer-events: none;
}

canvas, .paper, dialog, .toast { pointer-events: auto; }
.stage { grid-area: stage; display: grid; place-items: center; }
.stage p { padding: 1rem; }

.paper {
  position: relative;
  margin: 0;
  border-radius: 12px;
  background: var(--paper);
  outline: 1.5px dashed #d8b99a;
  outline-offset: -4px;
  box-shadow: 2px 4px 10px #2a140a55;
}

button.ghost { color: var(--ink); }
button.ghost[aria-pressed=true] { color: white; background: var(--primary); }

/* ## The top bar */

.top-bar { grid-area: top; display: flex; justify-content: space-between; gap: 8px; }
h1.paper { display: block; align-content: center; padding: 6px 18px; font-size: 1.3rem; white-space: nowrap; }
h1 em { color: var(--primary-text); }
.switches { display: flex; gap: 2px; padding: 7px; }

/* ## The tools */

.tool-bar { grid-area: tools; justify-self: center; display: flex; align-items: center; gap: 14px; padding: 8px 16px 8px 8px; }
.tools { display: flex; gap: 2px; }
.tools button { flex-direction: column; gap: 1px; width: 60px; height: 52px; padding: 0; font-size: 0.8rem; }
.tools svg { width: 22px; height: 22px; }
.hint { width: 18rem; margin: 0; font-size: 0.85rem; line-height: 1.3; }

/* ## The notebook */

aside.paper { grid-area: notes; padding: 16px 18px; overflow-y: auto; }
.opens-notebook { display: none; }
dialog { color: var(--ink); background: var(--paper); }
dialog header { display: flex; justify-content: space-between; align-items: center; }
.toasts { --toasts-inset: auto 280px 92px auto; }

/* ## Small screens */

@media (max-width: 1000px), (max-height: 520px) {
  main { grid-template: "top" auto "stage" minmax(0, 1fr) "tools" auto / minmax(0, 1fr); padding: 6px; }
  aside.paper, .switches span { display: none; }
  .opens-notebook { display: inline-flex; }
  .toasts { --toasts-inset: 64px 8px auto auto; }
}

@media (max-width: 720px) {
  h1.paper { padding: 6px 12px; font-size: 0.95rem; line-height: 1.1; }
  h1 em { display: block; }
  .switches { gap: 0; padding: 6px; }
  .switches button { width: 38px; padding: 0; }
  .tool-bar { flex-direction: column; gap: 4px; padding: 8px; }
  .tools button { width: 48px; }
  .hint { height: 2.6em; text-align: center; }
}

/* A phone that's held sideways has no height to spare, so the bars stand beside the pen. */
@media (max-height: 520px) and (orientation: landscape) {
  main { grid-template: "tools stage top" minmax(0, 1fr) / auto minmax(0, 1fr) auto; align-items: center; }
  .stage { align-self: stretch; }
  h1.paper, .hint { display: none; }
  .tools, .switches { flex-direction: column; }
  .tool-bar { padding: 7px; }
  .tools button { height: 46px; }
}
