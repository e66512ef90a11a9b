.welcome { max-width: var(--page-width); margin-inline: auto; padding: 0 var(--gutter) 4rem }
.hero { display: grid; grid-template-columns: minmax(0, 1fr) 27rem; gap: 2rem 4rem; align-items: center; padding-block: 1rem 2.5rem }
.pitch { display: grid; gap: 1.5rem; max-width: 37rem }
h1 { margin: 0; font-size: clamp(2.4rem, 6vw, 4.2rem); line-height: 1.04 }
.pitch p { margin: 0; color: var(--muted-foreground); font-size: 1.15rem }
.pitch :is(.button, button) { min-height: 3rem; padding-inline: 1.25rem }
small { color: var(--muted-foreground) }

/* The house keeps one height, so that the switches stay under the pointer as it changes. */
.demonstration :global(.house) { height: min(29rem, 105vw) }
.what-if { display: grid; gap: .5rem; padding: .9rem 1.25rem 1.1rem; border: 1px solid var(--border); border-radius: var(--radius); background: var(--card) }
.what-if strong { font: 700 1.15rem var(--font-heading) }

section { padding-top: 2rem; border-top: 1px solid var(--border) }
h2 { font: 700 1.6rem var(--font-heading) }

@media (width < 60rem) {
  .hero { grid-template-columns: minmax(0, 1fr) }
}
