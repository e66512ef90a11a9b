.own { border: 2px solid var(--primary) }
h2 { font: 700 1.35rem/1.25 var(--font-heading) }
ul { margin: 0; padding: 0; list-style: none }
li { display: flex; align-items: center; gap: .75rem; margin: 0; padding-block: .55rem; border-top: 1px solid var(--border) }
li:last-child { padding-bottom: 0 }
.findings { display: grid; flex: 1; gap: .5rem }
.finding { display: flex; align-items: center; justify-content: space-between; gap: .25rem 1rem }
li p, .apart { margin: 0 }
li :global(.badge) { flex: none }

@media (width < 36rem) {
  .finding { flex-direction: column; align-items: start }
}
