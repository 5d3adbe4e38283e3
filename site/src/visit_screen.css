.beside { display: grid; grid-template-columns: minmax(0, 2fr) minmax(0, 1fr); align-items: start; gap: 2rem }

@media (max-width: 60rem) {
  .beside { grid-template-columns: minmax(0, 1fr) }
}
