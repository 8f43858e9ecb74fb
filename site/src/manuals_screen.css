.manual-cards { display: grid; gap: 1rem; grid-template-columns: repeat(auto-fill, minmax(min(100%, 20rem), 1fr)) }
.manual-card { display: grid; gap: .75rem; align-content: start; border-inline-start: 5px solid var(--primary); color: inherit; text-decoration: none; overflow-wrap: anywhere }
.manual-card:hover { border-color: var(--primary) }
