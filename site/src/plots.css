.plot { padding: .5rem 3.5rem 1.75rem 3.25rem; font-size: .8rem }
.plot svg { overflow: visible }
.plot > svg { display: block; width: 100%; max-width: none; height: 17rem; background: var(--muted) }
.stripe { fill: var(--card); stroke: var(--border) }
.stripe.unfinished { fill: var(--needed-tint); stroke: var(--needed) }
.band-name { fill: var(--muted-foreground); font-weight: 600; dominant-baseline: middle }
.tick { fill: var(--muted-foreground) }
.tick.up { text-anchor: end; dominant-baseline: middle }
.tick.across { text-anchor: middle }
.river, .rating {
  fill: none; stroke: var(--water); stroke-width: 2; stroke-linecap: round; stroke-linejoin: round;
  vector-effect: non-scaling-stroke;
}
.point { fill: var(--measured); stroke: var(--card); stroke-width: 1.5 }
.point.old { opacity: .3 }
.point.queried { fill: var(--card); stroke: var(--queried); stroke-width: 3 }
