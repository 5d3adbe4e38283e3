.jobs { display: grid; gap: .625rem; margin: 0; padding: 0; list-style: none }
.job {
  display: grid; align-items: center; gap: .75rem 1.25rem; padding: .875rem 1.25rem;
  grid-template-columns: minmax(0, 1.6fr) repeat(3, minmax(0, 1fr)) auto;
}
.job :global(p), .job h3 { margin: 0 }
.job small { display: block; color: var(--muted-foreground) }
.job.mine { border-color: var(--primary); box-shadow: 0 0 0 1px var(--primary) }
.job.claimed { grid-template-columns: minmax(0, 1.6fr) minmax(0, 2fr) minmax(0, 1.6fr) }
.about { display: grid; gap: .25rem }
.buttons { justify-content: end }
.buttons:empty { display: none }
.place { display: grid; grid-template-columns: auto 1fr; align-items: center; gap: 1rem; overflow-wrap: anywhere }
.place h3 { font-size: 1.1rem }
.place a { color: inherit; text-decoration: none }
.place a:hover { text-decoration: underline }
.reading { color: var(--muted-foreground) }
.reading strong { color: var(--foreground) }

@media (max-width: 52rem) {
  .job, .job.claimed { grid-template-columns: 1fr 1fr; padding: 1rem }
  .place, .about, .claimed .buttons { grid-column: 1 / -1 }
  .buttons > :global(*) { flex: 1 }
}
