.answer-panel { border-style: dashed }
.answered { border: 1px solid color-mix(in oklab, var(--primary) 35%, var(--card)); background: color-mix(in oklab, var(--primary) 6%, var(--card)) }
summary { color: var(--muted-foreground); font-size: .875rem }
