@import "stet/look";
@palette { color: #b93a2b; gray: warm }

:root {
  --paper: #fdf7e8;
  --ink: #3d2b20;
  --font-heading: "Iowan Old Style", Palatino, Georgia, serif;
  --radius: 10px;
}

html, body { margin: 0; height: 100%; overflow: hidden; background: #c9a06a; }

canvas { position: fixed; inset: 0; width: 100%; height: 100%; touch-action: none; cursor: crosshair; }
canvas.tool-slide, canvas.tool-lift { cursor: grab; }
canvas.tool-slide:active, canvas.tool-lift:active { cursor: grabbing; }

/* The canvas shows through this grid, and the pen is fitted to the stage. */
main {
  position: fixed;
  inset: 0;
  display: grid;
  grid-template: "top" auto "stage" minmax(0, 1fr) "tools" auto / minmax(0, 1fr);
  gap: 4px;
  padding: 10px;
  color: var(--ink);
  background: none;
  user-select: none;
  pointer-events: none;
}

canvas, .paper { pointer-events: auto; }
.stage { grid-area: stage; display: grid; place-items: center; }
.stage p { padding: 1rem; }

.paper {
  position: relative;
  margin: 0;
  border-radius: 12px;
  background: var(--paper);
  outline: 1.5px dashed #d8b99a;
  outline-offset: -4px;
  box-shadow: 2px 4px 10px #2a140a55;
}

button.ghost { color: var(--ink); }
button.ghost[aria-pressed=true] { color: white; background: var(--primary); }

/* ## The top bar */

.top-bar { grid-area: top; display: flex; justify-content: space-between; gap: 8px; }
h1.paper { display: block; align-content: center; padding: 6px 18px; font-size: 1.3rem; white-space: nowrap; }
h1 em { color: var(--primary-text); }
.switches { display: flex; gap: 2px; padding: 7px; }

/* ## The tools */

.tool-bar { grid-area: tools; justify-self: center; display: flex; align-items: center; gap: 14px; padding: 8px 16px 8px 8px; }
.tools { display: flex; gap: 2px; }
.tools button { flex-direction: column; gap: 1px; width: 60px; height: 52px; padding: 0; font-size: 0.8rem; }
.tools svg { width: 22px; height: 22px; }
.hint { width: 18rem; margin: 0; font-size: 0.85rem; line-height: 1.3; }

.toasts { --toasts-inset: auto 12px 92px auto; }
