.doubt, .queries { grid-column: 1 / -1; max-width: none }
