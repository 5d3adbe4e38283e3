.band-fields { display: grid; grid-template-columns: 1.5fr 1fr 1fr 1fr auto; gap: .75rem; align-items: start }
.band-fields input { min-width: 0; width: 100% }
.band-fields > button { margin-top: 1.6rem }

@media (max-width: 40rem) {
  .band-fields { grid-template-columns: 1fr 1fr 1fr; padding-bottom: 1rem; border-bottom: 1px solid var(--border) }
  .band-fields > :first-child { grid-column: span 2 }
  .band-fields > button { grid-area: 1 / 3; justify-self: end }
}
