.letter { width: 1.25rem; border-radius: 50%; font-size: 0.75rem; line-height: 1.25rem; text-align: center; color: white; }

.notebook { display: flex; flex-direction: column; gap: 16px; min-height: 100%; font-size: 0.85rem; }
h2 { display: flex; justify-content: space-between; align-items: baseline; margin: 0 0 6px; font-size: 1.05rem; }
small { font: 0.75rem var(--font-sans); color: #7a6250; }
ul, ol { margin: 0; padding: 0; list-style: none; }

figure { margin: 0 0 6px; }
.plot { position: relative; margin: 10px 8px 19px 18px; }
.count, .minute { position: absolute; font-size: 0.65rem; line-height: 1; white-space: nowrap; }
.count { right: calc(100% + 4px); translate: 0 50%; }
.minute { top: calc(100% + 6px); translate: -50% 0; }
.minute::before { content: ""; position: absolute; top: -6px; left: 50%; height: 4px; border-left: 1px solid; }
.mark { width: 7px; height: 7px; background: var(--ink); clip-path: polygon(0 0, 100% 0, 50% 100%); }
.plot .mark { position: absolute; top: -7px; translate: -50% 0; }
figcaption { display: flex; gap: 12px; }
figcaption i { display: inline-block; margin-right: 4px; }

.chart {
  display: block;
  width: 100%;
  height: 84px;
  overflow: visible;
  background: linear-gradient(transparent 20px, #e5d5b8 0) 0 0 / 100% 21px;
  box-shadow: 0 -1px #e5d5b8;
}

polyline { fill: none; stroke-width: 2.2; stroke-linejoin: round; vector-effect: non-scaling-stroke; }
.put-away { stroke-dasharray: 4 3; }
.dashes { width: 16px; vertical-align: middle; border-top: 2px dashed; }

.counts li { display: flex; align-items: center; gap: 7px; margin: 0; padding: 1.5px 0; }
.counts span { flex: 1; min-width: 0; }
.counts small { white-space: nowrap; }
.counts strong { font-variant-numeric: tabular-nums; }
.counts .total { margin-top: 3px; border-top: 1px solid #d8b99a; }
.counts i { width: 10px; height: 10px; border-radius: 3px; }

.diary { flex: 1 1 8rem; overflow-y: auto; }
.diary li { margin: 8px 0 0; line-height: 1.35; }
.entry { margin: 0; white-space: pre-wrap; overflow-wrap: anywhere; }

/* Tries need more room than the diary has to spare, so the notebook grows and scrolls. */
.diary:has(.tries) { flex: 1 0 auto; max-height: 26rem; }
.tries li { position: relative; margin-top: 4px; padding-left: 18px; font-size: 0.8rem; }
.tries + button { margin: 5px 0 0 18px; }
.tries b { font-weight: 600; }
.star :global(svg) { position: absolute; top: 1px; left: 0; width: 14px; height: 14px; color: #946200; fill: #f2b827; }
.legend { margin: 4px 0 0; line-height: 1.2; }
.task { margin: 0; font-style: italic; line-height: 1.35; color: var(--primary-text); }

.bar { display: flex; gap: 1px; height: 12px; margin-bottom: 6px; border-radius: 6px; overflow: hidden; }
.bodies { background: #585b70; }
.cloth { background: #d9503f; }
.air { background: #b7dbe3; }
.puddles { background: #3f92b5; }

.preface { margin: 0; line-height: 1.35; }
.keys-hint { margin-top: -8px; }

@media (pointer: coarse) {
  .keys-hint { display: none; }
}
