/* The two take the same room, so the rows stay put under a press that leaves the box. */
.name, .name-box { display: inline-block; box-sizing: border-box; width: auto; max-width: 100%; height: auto; min-height: 0; margin: 0; border-radius: 3px; font: inherit; line-height: 1.25rem; vertical-align: middle; color: inherit; }
.name { padding: 0; text-align: start; white-space: pre-wrap; overflow-wrap: anywhere; text-decoration: underline dotted #7a6250; text-underline-offset: 3px; cursor: text; }
.name:hover { background: #f3e6c8; }
.name :global(svg) { display: inline; width: 11px; height: 11px; margin: 0 0 0 3px; color: #7a6250; }
.name-box { height: 1.25rem; padding: 0 6px; field-sizing: content; background: white; user-select: text; }

/* A fingertip needs more to aim at, and a phone zooms in on a box with smaller letters. */
@media (pointer: coarse) {
  .name { padding: 0.375rem 0; }
  .name-box { height: 2rem; font-size: 16px; }
}
