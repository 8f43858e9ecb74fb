.word-picker { display: flex; flex-wrap: wrap; align-items: center; gap: .35rem; min-height: 3.75rem; padding: .75rem; border: 1px solid var(--border); border-radius: var(--radius); background: var(--paper) }
.word-picker button { width: auto; min-width: 2rem; padding: .2rem .5rem; border: 1px solid color-mix(in srgb, var(--foreground) 30%, transparent); border-radius: 6px; background: var(--muted); font: 1.2rem/1.4 var(--font-source); text-align: center; cursor: pointer }
.word-picker button:hover { border-color: var(--primary) }
.word-picker button[aria-pressed=true] { border-color: var(--foreground); background: var(--highlighter) }
.already-asked { --gap: .25rem; display: grid }

/* The height is fixed, so that the words don't move between a first click and a second. */
.reach { display: grid; gap: .4rem; align-content: start; height: 9.5rem; overflow-y: auto; font-size: .875rem }
.match { display: grid; grid-template-columns: 2rem minmax(0, 1fr); gap: .5rem; align-items: baseline }
