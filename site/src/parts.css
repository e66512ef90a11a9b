.heading { margin-bottom: .5rem }
.heading h1 { font-size: clamp(1.7rem, 4vw, 2.25rem); outline: none; scroll-margin-top: 20rem }
.heading p { max-width: 58ch; margin-top: .5rem; font-size: 1.05rem }

.name-tag { display: flex; align-items: center; gap: .75rem; min-width: 0 }
.name-tag h2 { margin: 0; font: 650 1.05rem/1.25 var(--font-sans); overflow-wrap: anywhere }
.name-tag small { display: block; color: var(--muted-foreground) }

@media print {
  .heading { display: none }
}
