.income { display: flex; flex-wrap: wrap; align-items: center; gap: .25rem; padding-top: .8rem; border-top: 1px solid var(--border) }
.income small { display: block; color: var(--muted-foreground) }
.what { flex: 100 1 16rem; min-width: 0; overflow-wrap: anywhere }
.monthly { flex: 1 0 auto; margin-inline-end: .5rem; font-variant-numeric: tabular-nums }
.add { min-height: 2.75rem }

.total { display: flex; flex-wrap: wrap; align-items: baseline; justify-content: space-between; gap: 0 1rem; max-width: none; margin: 0; padding: 1rem 1.4rem; border-radius: var(--radius); background: var(--tint); font-weight: 600 }
.total output { font: 700 1.75rem var(--font-heading) }

@media (width >= 36rem) {
  .monthly { text-align: end }
}
