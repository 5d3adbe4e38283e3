.gap-chart {
  display: grid; grid-auto-rows: 1fr; margin: 0; padding: 0; list-style: none; overflow: hidden;
  border: 1px solid var(--border); border-radius: var(--radius);
}
.gap-chart > li { display: flex; align-items: center; gap: .75rem; padding-inline-end: .75rem }
.gap-chart > li + li { border-top: 1px solid var(--border) }
.gap-chart > .unfinished { background: var(--needed-tint) }
.band { flex: 1 0 8rem; padding-block: .5rem; overflow-wrap: anywhere }
.band small { display: block; color: var(--muted-foreground) }
.band .badge { margin-inline-start: .5rem }

.tube { position: relative; flex: none; align-self: stretch; width: 1.75rem; background: var(--muted) }
.tube::after {
  content: ""; position: absolute; inset: 0 65% 0 0;
  background: repeating-linear-gradient(transparent 0 7px, #00000040 7px 8px);
}
.water { position: absolute; inset: auto 0 0; background: var(--water) }

.small-gauge { display: grid; grid-auto-rows: 1fr; gap: 2px; height: 4.25rem; overflow: hidden; border-radius: 4px }
.small-gauge .tube { width: 1.1rem; background: var(--border) }
.small-gauge .tube::after { content: none }

.dots { display: inline-flex; flex-wrap: wrap; gap: .25rem; padding-block: .2rem }
.gap-chart .dots { justify-content: end }
.dot { display: inline-block; width: .85rem; height: .85rem; border: 2px solid var(--needed); border-radius: 50%; background: var(--card) }
.dot.filled { border-color: var(--measured); background: var(--measured) }
.dot, .water, .swatch { print-color-adjust: exact }

.legend { margin: 0; display: flex; flex-wrap: wrap; gap: .25rem 1.25rem; color: var(--muted-foreground); font-size: .9rem }
.legend > span { display: inline-flex; align-items: center; gap: .4rem }
.swatch { width: .85rem; height: .85rem; border-radius: 2px; background: var(--water) }
