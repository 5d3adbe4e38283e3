.changes { display: flex; flex-wrap: wrap; justify-content: end }

/* If a row's buttons don't all fit on one line, History goes above the rest. */
.together { display: flex; white-space: nowrap }

@media (width > 48rem) {
  .changes button { padding-inline: .375rem }
}
