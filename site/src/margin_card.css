.margin-card { display: grid; gap: .4rem; padding: .65rem .85rem; border: 1px solid var(--border); border-inline-start: 4px solid var(--pen); border-radius: var(--radius); background: var(--card); font-size: .875rem; overflow-wrap: anywhere }
.margin-card > * { margin-block: 0 }
h3 { font-size: 1rem; font-weight: 700 }
.question { color: var(--muted-foreground); white-space: pre-line }
.row { --gap: .5rem }
.answer { font-weight: 500; white-space: pre-line }
