.sheet { padding: clamp(1rem, 4vw, 2rem); border: 1px solid var(--border); border-radius: 4px; background: var(--card); box-shadow: 0 6px 18px #4a35200f; font-size: .92rem }
header { padding-bottom: .75rem; border-bottom: 3px solid var(--primary) }
header small { font-weight: 600; letter-spacing: .06em; text-transform: uppercase }
small { display: block; color: var(--muted-foreground) }
h2 { margin: .15rem 0 0; font: 700 1.6rem/1.2 var(--font-heading) }
h3 { margin: 1.5rem 0 .25rem; font: 700 1.15rem var(--font-heading) }

.facts { display: flex; flex-wrap: wrap; gap: .75rem 2.5rem; margin: 1rem 0 0; overflow-wrap: anywhere }
.facts div { display: block }
dt { color: var(--muted-foreground); font-size: .8rem }
dd { margin: 0; font-weight: 600 }

.sheet :global(:is(div:has(> table), table, thead, tbody, tr, th, td)) { min-width: 0; background: none }
.members :global(td:last-child) { flex-basis: 100% }

@media (width >= 44rem), print {
  .sheet :global(td) { padding-block: .45rem }
  .members :global(td:last-child) { width: 45% }
  .members :global(td:nth-child(2)) { white-space: nowrap }
}

.sum { display: flex; align-items: baseline; justify-content: space-between; max-width: none; margin: 0; padding-top: .6rem; border-top: 2px solid var(--foreground) }
.sum strong { font-size: 1.15rem }
.no-costs { margin: 0 }
.oath { margin: 1.5rem 0 0; color: var(--muted-foreground) }
.signature { display: grid; grid-template-columns: 2fr 1fr; gap: 1.5rem; margin-top: 2.75rem; color: var(--muted-foreground); font-size: .8rem; break-before: avoid }
.signature span { padding-top: .2rem; border-top: 1px solid var(--foreground) }

.proofs ul { display: grid; gap: .8rem; margin: 1rem 0 0; padding: 0; list-style: none }
.proofs li { display: flex; gap: .75rem; margin: 0; overflow-wrap: anywhere; break-inside: avoid; counter-increment: proof }
.proofs li::before { content: counter(proof); display: grid; flex: none; place-items: center; width: 1.6rem; height: 1.6rem; border: 1.5px solid var(--primary); border-radius: 50%; font-size: .8rem; font-weight: 700 }

@media print {
  .sheet { padding: 0; border: 0; box-shadow: none }
  /* A data table has an empty box above it, after which a sheet could otherwise end. */
  .sheet :global(:is(h3, div:has(+ table), thead)) { break-after: avoid }
  .sheet :global(tr) { break-inside: avoid }
  .proofs { break-before: page }
}
