@import "stet/look";
@palette { color: #c8452f; gray: warm }

html, body { margin: 0; height: 100%; overflow: hidden; background: #c9a06a; }
canvas { position: fixed; inset: 0; width: 100%; height: 100%; touch-action: none; }

/* The canvas shows through the grid, and the pen is fitted to the stage. */
main { position: fixed; inset: 0; display: grid; background: none; }
.stage { position: relative; display: grid; place-items: center; pointer-events: none; }
