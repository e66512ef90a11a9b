.rulebook { display: grid; grid-template-columns: repeat(auto-fill, minmax(min(17rem, 100%), 1fr)); gap: 1.25rem 2.5rem; margin: 1rem 0 0; padding: 0; list-style: none }
li { margin: 0 }
h3 { margin: 0; color: var(--primary-text); font: 700 1.1rem var(--font-heading) }
p { margin: .25rem 0 0; color: var(--muted-foreground) }
