.award { border: 2px solid var(--primary) }
h2 { font: 700 1.35rem/1.25 var(--font-heading) }
dl { display: block; margin: 0 }
.line { display: flex; align-items: baseline; justify-content: space-between; gap: 1rem; padding-block: .4rem; border-top: 1px solid var(--border) }
dt { min-width: 0; color: inherit; font-size: inherit; font-weight: inherit }
dd { margin: 0; font-variant-numeric: tabular-nums; white-space: nowrap }
small { display: block; color: var(--muted-foreground); font-weight: 400 }
.sum-line { font-weight: 650 }
