.word-picker { display: flex; flex-wrap: wrap; row-gap: .25rem; min-height: 3.75rem; padding: .75rem; border: 1px solid var(--border); border-radius: var(--radius); background: var(--paper) }
.word-picker button { width: auto; padding: .25rem .2rem; border-radius: 0; font: 1.2rem/1.4 var(--font-source) }
.word-picker button:hover { background: var(--muted) }
.word-picker button[aria-pressed=true] { background: var(--highlighter) }
.already-asked { --gap: .25rem; display: grid }

/* The height is fixed, so that the words don't move between a first click and a second. */
.reach { display: grid; gap: .4rem; align-content: start; height: 9.5rem; overflow-y: auto; font-size: .875rem }
.match { display: grid; grid-template-columns: 2rem minmax(0, 1fr); gap: .5rem; align-items: baseline }
