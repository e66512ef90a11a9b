@import "stet/look";

@palette { color: #23634d; gray: warm }

:root {
  --tint: color-mix(in srgb, var(--primary) 11%, var(--card));
  --radius: 12px;
  --spacing: 4.5px;
  --font-size: 1rem;
  --font-heading: "Iowan Old Style", Charter, "Bitstream Charter", Georgia, serif;
  --page-width: 74rem;
  --gutter: clamp(1rem, 4vw, 2rem);
}

@media screen and (prefers-color-scheme: light) {
  :root { --background: #faf6ee; --card: #fffefb }
}

@media screen and (prefers-color-scheme: dark) {
  :root { --background: #191714; --card: #24211d }
}

.masthead { display: flex; flex-wrap: wrap; align-items: center; min-height: 3.6rem; gap: .25rem; max-width: var(--page-width); margin-inline: auto; padding: 1rem var(--gutter) .25rem }
.masthead .alert { flex-basis: 100% }
.wordmark { display: flex; align-items: center; gap: .5rem; margin-inline-end: auto; color: var(--primary-text); font: 700 1.3rem var(--font-heading); text-decoration: none; white-space: nowrap }

.field-pair { display: grid; grid-template-columns: repeat(auto-fill, minmax(min(14rem, 100%), 1fr)); gap: 1rem; align-items: end }
.field-pair select { width: 100% }

.footnote { padding: 1rem 1.4rem; border: 1px dashed var(--input); border-radius: var(--radius); color: var(--muted-foreground) }
.footnote h2 { margin: 0; color: var(--foreground); font: 650 1rem var(--font-sans) }
.footnote :is(ul, p) { margin: .4rem 0 0 }

@media print {
  :root { color-scheme: light }
  .masthead, .screen-only { display: none }
}
