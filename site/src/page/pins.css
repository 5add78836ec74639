.pins { position: absolute; inset: 0; overflow: hidden; }
.pins > * { position: absolute; }

.tag {
  translate: -50% -75%;
  display: flex;
  align-items: center;
  gap: 5px;
  padding: 3px 9px 3px 3px;
  border-radius: 1rem;
  font-size: 0.85rem;
  font-weight: 700;
  font-variant-numeric: tabular-nums;
  line-height: 1;
  background: var(--paper);
  box-shadow: 1px 2px 4px #2a140a66;
}

.tag bdi { font-weight: 400; white-space: pre; }

/* A name makes a tag wide, so it slides along its pin to stay on the stage, but never off the pin. */
.tag:has(bdi) { translate: clamp(-100%, clamp(-1 * var(--to-left), -50%, var(--to-right) - 100%), 0%) -75%; }

/* It hangs a gap away from its woodlouse, and slides as far as it must to stay on the stage. */
.louse-card {
  --down: min(var(--gap), var(--to-bottom) - 100%);
  translate: clamp(-1 * var(--to-left), -50%, var(--to-right) - 100%) var(--down);
  display: grid;
  grid-template-columns: auto 1fr;
  align-items: center;
  gap: 1px 6px;
  width: 11.5rem;
  padding: 6px 10px;
  border-radius: 10px;
  font-size: 0.75rem;
  line-height: 1.25;
  background: var(--paper);
  box-shadow: 1px 2px 6px #2a140a66;
}

.louse-card.above { --down: max(-1 * var(--gap) - 100%, -1 * var(--to-top)); }
.louse-card p { grid-column: span 2; margin: 0; font-size: 0.8rem; }
.louse-card meter { width: 100%; height: 7px; }

.keyed-hand {
  translate: -50% -50%;
  display: flex;
  padding: 6px;
  border-radius: 50%;
  color: white;
  background: var(--ink);
  transition: left 80ms, top 80ms;
}
