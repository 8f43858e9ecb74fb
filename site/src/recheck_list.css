.rechecks { max-height: 60vh; margin: 0; padding: 0; overflow-y: auto; list-style: none }
.recheck { display: grid; gap: .35rem; margin: 0; padding-block: .65rem; border-top: 1px solid var(--border) }
.recheck .row { --gap: .5rem }
.recheck p { margin: 0 }
.applied { white-space: pre-line }
