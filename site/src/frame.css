.progress, .workspace { max-width: var(--page-width); margin-inline: auto; padding-inline: var(--gutter) }

.progress ol { display: flex; flex-wrap: nowrap; gap: 0; margin: 0; padding: 1.25rem 0; list-style: none }
.progress li { display: flex; flex: auto; align-items: center; margin: 0 }
.progress li::before { content: none }
.progress li:last-child { flex: none }
.progress li:not(:last-child)::after { content: ""; flex: 1; height: 2px; margin-inline: .4rem; background: var(--border) }
.progress li.done::after { background: var(--primary) }
.progress a { display: flex; align-items: center; gap: .5rem; color: var(--muted-foreground); font-size: .92rem; text-decoration: none }
.progress a:hover, .progress a[aria-current] { color: var(--foreground) }
.progress a[aria-current] { font-weight: 700 }
.marker { display: grid; place-items: center; width: min(2rem, 10vw); aspect-ratio: 1; border: 2px solid var(--border); border-radius: 50%; background: var(--card); font-size: .85rem; font-weight: 700 }
.done .marker { border-color: var(--primary); color: var(--primary-text) }
.progress [aria-current] .marker { border-color: var(--primary); background: var(--primary); color: var(--primary-foreground) }

.workspace { display: grid; grid-template-columns: minmax(0, 1fr) 25rem; gap: 3.5rem; align-items: start; padding-block: 1.25rem 4rem }
main { display: grid; grid-template-columns: minmax(0, 1fr); gap: 1rem }
main :global(:is(.card, .footnote)) { overflow-wrap: anywhere }

aside { position: sticky; top: 1rem; justify-self: center; width: 100%; max-width: 25rem }
aside p { margin: .5rem 2rem; font-size: .875rem; text-align: center; text-wrap: balance }

.way-on { display: flex; flex-wrap: wrap; align-items: center; gap: .5rem 1rem; margin-top: .75rem }
.left { margin-inline-start: auto; font-size: .9rem }

@media (width < 60rem) {
  .workspace { grid-template-columns: minmax(0, 1fr); gap: 2.5rem; padding-top: 0 }
  .progress .name { display: none }
  .progress li:not(:last-child)::after { margin-inline: 0 }
}

/* On the Households step the house is the answer, so it goes between the heading and the cards. */
@media screen and (width < 60rem) {
  .house-first { gap: 1rem }
  .house-first main { display: contents }
  .house-first :global(.heading) { order: -2 }
  .house-first aside { position: static; order: -1 }
}

@media print {
  .progress, .way-on, aside { display: none }
  .workspace, main { display: block; padding: 0 }
}
