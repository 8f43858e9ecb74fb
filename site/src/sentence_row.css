/* The rows' first cells join up as a sheet of paper, and the threads sit in the margin beside it. */
.entry { display: grid; grid-template-columns: minmax(0, 11fr) minmax(0, 9fr); column-gap: 1rem; margin: 0; scroll-margin-top: 6rem }
.paper { display: grid; grid-template-columns: 2rem minmax(0, 1fr) auto; gap: .75rem; align-items: baseline; align-content: start; padding: .5rem .75rem; background: var(--paper); border-inline: 1px solid var(--border) }
.entry:first-child .paper { border-top: 1px solid var(--border); border-start-start-radius: var(--radius); border-start-end-radius: var(--radius) }
.entry:last-child .paper { padding-bottom: 1.5rem; border-bottom: 1px solid var(--border); border-end-start-radius: var(--radius); border-end-end-radius: var(--radius) }
.heading .paper { padding-top: 1.5rem }
.line-number { color: var(--muted-foreground); font-size: .75rem; font-variant-numeric: tabular-nums; text-align: end }
.sentence { font: 1.0625rem/1.6 var(--font-source); overflow-wrap: anywhere }
h2.sentence { font-size: 1.3rem; font-weight: 700 }
.tools { display: flex; align-items: center; align-self: start }
.tools > :global(button) { color: var(--muted-foreground) }
.entry:hover .tools > :global(button) { color: var(--primary-text) }
.margin { display: grid; gap: .5rem; align-content: start; padding-block: .25rem }

@media (max-width: 52rem) {
  .entry { grid-template-columns: minmax(0, 1fr) }
  .paper { grid-template-columns: auto minmax(0, 1fr) auto; gap: .5rem }
  .margin { padding: 0 .75rem .75rem; background: var(--paper); border-inline: 1px solid var(--border) }
}
