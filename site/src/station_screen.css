.pair { display: grid; grid-template-columns: minmax(0, 2fr) minmax(0, 3.4fr); gap: 2rem; margin-top: 2rem }
.pair > section { display: grid; grid-template-columns: minmax(0, 1fr); align-content: start; gap: .75rem; margin: 0; padding-top: .75rem }
.pair > section > :global(*) { margin-block: 0 }
.pair :global(.gap-chart) { min-height: 16.5rem }
.directions { max-width: none; margin-block: 1.25rem }

@media (max-width: 60rem) {
  .pair { grid-template-columns: minmax(0, 1fr) }
}
