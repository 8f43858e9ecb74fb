.manual-header { display: grid; gap: .75rem; grid-template-columns: minmax(0, 1fr) }
h1 { overflow-wrap: anywhere }
nav { display: flex; gap: 1.5rem; border-bottom: 1px solid var(--border); overflow-x: auto }
nav a { display: flex; align-items: center; gap: .4rem; padding: .6rem 0; border-bottom: 2px solid transparent; color: var(--muted-foreground); font-weight: 500; text-decoration: none; white-space: nowrap }
nav a:hover { color: var(--foreground) }
nav a[aria-current] { border-color: var(--primary); color: var(--foreground) }
.lapse { max-width: none; margin: 0 }
