@import "stet/look";

@palette { color: #23634d; gray: warm }

:root {
  --background: light-dark(#faf6ee, #191714);
  --card: light-dark(#fffefb, #24211d);
  --tint: color-mix(in srgb, var(--primary) 11%, var(--card));
  --radius: 12px;
  --spacing: 4.5px;
  --font-size: 1rem;
  --font-heading: "Iowan Old Style", Charter, "Bitstream Charter", Georgia, serif;
  --page-width: 74rem;
  --gutter: clamp(1rem, 4vw, 2rem);
}

.masthead { display: flex; align-items: center; gap: .25rem; max-width: var(--page-width); margin-inline: auto; padding: 1rem var(--gutter) .25rem }
.wordmark { display: flex; align-items: center; gap: .5rem; margin-inline-end: auto; color: var(--primary-text); font: 700 1.3rem var(--font-heading); text-decoration: none; white-space: nowrap }

@media print {
  :root { --background: white; --card: white }
  .masthead, .screen-only { display: none }
}
