.doubt { grid-column: 1 / -1; max-width: none }
