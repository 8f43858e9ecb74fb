.changes { max-height: 60vh; margin: 0; padding: 0; overflow-y: auto; list-style: none }
.change { display: grid; grid-template-columns: 2.25rem minmax(0, 1fr); gap: .35rem .5rem; align-items: baseline; margin: 0; padding-block: .65rem; border-top: 1px solid var(--border) }
.change .row { --gap: .5rem; grid-column: 1 / -1 }

/* A change of spacing shows too. */
.wording { margin: 0; white-space: pre-wrap }
