.change { grid-template-columns: 2.25rem minmax(0, 1fr); align-items: baseline }
.change .row { grid-column: 1 / -1 }

/* A change of spacing shows too. */
.wording { white-space: pre-wrap }
