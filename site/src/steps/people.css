.roster { margin: 0; padding-block: .25rem; list-style: none; outline: none }
.roster li { display: flex; flex-wrap: wrap; align-items: center; gap: .25rem; margin: 0; padding-block: .7rem }
.roster li + li { border-top: 1px solid var(--border) }
.roster :global(.name-tag) { flex: 1 }
.roster :global(.note) { flex-basis: 100%; max-width: none; margin-top: .4rem }

.person-form { display: grid; flex: 1; grid-template-columns: minmax(0, 1fr) 6rem auto; gap: .75rem; align-items: end; max-width: none }
.person-form p { grid-column: 1 / -1; margin: 0 }

@media (width < 36rem) {
  .person-form { grid-template-columns: minmax(0, 1fr) 5.5rem }
  .person-form .row { grid-column: 1 / -1 }
}
