.payment-form { width: min(46rem, 100vw - 1.5rem); max-width: none }
form { max-width: none; gap: 1rem }
h2 { margin: 0; font: 700 1.4rem var(--font-heading) }
form p { margin: 0 }
form :global(.choices) { display: grid; grid-template-columns: repeat(auto-fit, minmax(12rem, 1fr)) }
small { display: block; color: var(--muted-foreground) }

.paydays { display: grid; gap: .4rem; padding: .9rem 1rem; border-radius: var(--radius); background: var(--tint); text-align: center }
.paydays p { font-size: .9rem }
.paydays output { font-weight: 700 }
.year { display: grid; grid-template-columns: repeat(12, minmax(0, 1fr)) }
.year div { display: flex; flex-direction: column-reverse; align-items: center; gap: 2px }
.year small { font-size: .65rem }
.coin { width: min(1.6rem, 80%); height: .45rem; border: 1px solid #a87413; border-radius: 1rem; background: #f0bd4b }

.payment { display: flex; flex-wrap: wrap; align-items: center; gap: .25rem; padding-top: .8rem; border-top: 1px solid var(--border) }
.what { flex: 100 1 16rem; min-width: 0; overflow-wrap: anywhere }
.monthly { flex: 1 0 auto; margin-inline-end: .5rem; font-variant-numeric: tabular-nums }
.add { min-height: 2.75rem }

.total { display: flex; flex-wrap: wrap; align-items: baseline; justify-content: space-between; gap: 0 1rem; max-width: none; margin: 0; padding: 1rem 1.4rem; border-radius: var(--radius); background: var(--tint); font-weight: 600 }
.total output { font: 700 1.75rem var(--font-heading) }

@media (width >= 36rem) {
  .monthly { text-align: end }
}
