.heading { margin-bottom: .5rem }
.heading h1 { font-size: clamp(1.7rem, 4vw, 2.25rem); outline: none; scroll-margin-top: 20rem }
.heading p { max-width: 58ch; margin-top: .5rem; font-size: 1.05rem }

.name-tag { display: flex; align-items: center; gap: .75rem; min-width: 0 }
.name-tag h2 { margin: 0; font: 650 1.05rem/1.25 var(--font-sans); overflow-wrap: anywhere }
.name-tag small { display: block; color: var(--muted-foreground) }

.question { min-width: 0; margin: 0; padding: 0; border: 0 }
.question legend { margin-bottom: .5rem; padding: 0; font-size: 1rem; font-weight: 500 }
.choices { display: flex; flex-wrap: wrap; gap: .5rem }
.choice { display: flex; align-items: center; gap: .55rem; min-height: 2.75rem; padding: .45rem .9rem; border: 1px solid var(--border); border-radius: var(--radius); font-weight: 400; cursor: pointer }
.choice input { flex: none; margin: 0 }
.choice:hover { border-color: var(--primary) }
.choice:has(:checked) { border-color: var(--primary); background: var(--tint) }
.choice:has(:disabled) { border-color: var(--border); color: var(--muted-foreground); cursor: not-allowed }

.note { margin: 0; padding: .7rem 1rem; border-radius: var(--radius); background: var(--tint); overflow-wrap: anywhere }
.missing { display: grid; gap: .5rem; margin: 0 }

@media print {
  .heading { display: none }
}
