.thread { display: grid; grid-template-columns: repeat(auto-fit, minmax(min(100%, 24rem), 1fr)); gap: 2.5rem; align-items: start }
.quotation { padding: 1.25rem 1.5rem; border: 1px solid var(--border); border-radius: var(--radius); background: var(--paper); font-size: 1.3rem; line-height: 1.5 }
.sentence-list { list-style: none; padding: 0; outline: 0 }
.card-row, .taken-off { display: grid; gap: .5rem; margin: 0; padding-block: .85rem; border-top: 1px solid var(--border) }
.card-row .row { --gap: .5rem }
.taken-off p { margin: 0 }
.yet-to-apply { font-size: .8125rem; line-height: 1.6; overflow-wrap: anywhere }
.yet-to-apply :is(strong, summary) { color: var(--foreground); font-weight: 600 }
details.yet-to-apply { padding: 0; border: 0 }
.yet-to-apply summary { width: fit-content; padding-block: .15rem }
